# flowlet

A data center forwarding layer that moves flows to less congested paths during their natural pauses.
