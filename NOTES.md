# Notes

## Open questions
- **What should a full flowlet table do?** No fixed table can tell every new burst from one that's
  under way, so when it's full something has to give: delivery, order, or the choice of path. We give
  up the choice. Flows that find their bucket full share one flowlet, and until that flowlet pauses,
  a flow that the bucket doesn't know is taken to be part of it. Its path is live, but may no longer
  be the least congested. Each such packet is reported as `:shared`. The alternative is to drop it.
- **Does a switch count the load on its own uplinks?** The spec says "recorded congestion", and that
  it's learned from returning traffic, so only returned figures count. They include the first link.

## Rules that must always hold
1. My flow changes path only after it has paused for the set time, or its path has failed.
2. Each new flowlet takes a live path with the lowest recorded congestion.
3. Without failures, my packets arrive in order whenever path delays differ by less than the pause.
4. No packet is sent down a path that's known to be dead, or refused a path while one is live.
5. The worst congestion that a packet met is what comes back to its sender's switch, for that path.
6. An old measurement fades to nothing, so no live path is shunned for good.
7. The tables never grow, however many flows there are.
