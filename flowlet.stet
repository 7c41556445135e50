// A data center forwarding layer that moves flows to less congested paths during their natural
// pauses, and learns about congestion from marks that returning traffic carries.

pub module

import ./src/header
import ./src/units

pub type Congestion = units.Congestion
pub type LeafId = units.LeafId
pub type PathId = units.PathId
pub type Feedback = header.Feedback
pub type Header = header.Header

pub const header_size = header.header_size
