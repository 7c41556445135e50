// The numbers that the whole package shares, each with its range.

// A time on the caller's clock, or a length of time, in nanoseconds. A Duration counts
// microseconds, in which a fast link sends several packets. The range is 146 years, so that two of
// these can be added in an Int.
pub type Nanos = Int where 0 <= it < 1 << 62

// A length of time that isn't zero, in nanoseconds.
pub type Interval = Int where 1 <= it < 1 << 62

// A set of paths is one machine word.
pub const max_paths = 64

// One of the parallel ways between two leaves. In a two-tier fabric, it's the number of a spine.
pub type PathId = Int where 0 <= it < max_paths

// A header has two bytes for a leaf.
pub const max_leaves = 1 << 16

// A leaf is the switch at the top of a rack, where packets enter and leave the fabric.
pub type LeafId = Int where 0 <= it < max_leaves

pub const max_congestion = 15

// How busy a link is, from 0 for idle to 15 for full.
pub type Congestion = Int where 0 <= it <= max_congestion

// Any number that tells a flow from the others to the same leaf, such as a hash of its addresses
// and ports.
pub type FlowId = u64
