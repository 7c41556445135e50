// The header that a packet carries across the fabric, and its eight bytes on the wire:
//
//     0-1  source leaf, big-endian         5  worst congestion so far, under two bits for the kind
//     2-3  destination leaf, big-endian    6  feedback's path, or 0xff for no feedback
//     4    path                            7  feedback's congestion, or 0 for no feedback

must not panic

import ./units { Congestion, LeafId, PathId, max_congestion }

pub const header_size = 8

const no_feedback: u8 = 0xff
const kind_shift = 6
const mark_mask: u8 = (1 << kind_shift) - 1

// Only a packet has a payload. A report is sent just to take a mark back, and a probe just to leave
// one. On the wire, they're numbered in this order.
pub type Kind = packet | report | probe

// The congestion of a path that runs the other way, from a packet's destination to its source.
pub data Feedback { path: PathId, congestion: Congestion }

pub data Header {
  source: LeafId,
  destination: LeafId,
  path: PathId,
  congestion: Congestion = 0,  // The worst of the links that the packet has crossed.
  feedback: Feedback? = none,
  kind: Kind = :packet,
} where can_carry(kind, feedback)

fn can_carry(kind: Kind, feedback: Feedback?) -> Bool {
  match kind {
    :packet => true
    :report => feedback is not none
    :probe => feedback is none
  }
}

// Records the congestion of a link that the packet is about to cross, if it's the worst so far.
pub fn Header.stamp(edit self, congestion: Congestion) {
  claim self == Header { ..old self, congestion: max(old @congestion, congestion) }

  @congestion = max(@congestion, congestion)
}

pub fn Header.encode(self) -> [u8; header_size] {
  mark_and_kind = u8((Int(@kind) << kind_shift) + @congestion)
  var bytes: [u8; header_size] = [0, 0, 0, 0, u8(@path), mark_and_kind, no_feedback, 0]
  bytes.store_be16(0, u16(@source))
  bytes.store_be16(2, u16(@destination))
  if @feedback is some(feedback) {
    bytes[6] = u8(feedback.path)
    bytes[7] = u8(feedback.congestion)
  }

  bytes
}

// Reads the header at the start of a packet. Returns none if the packet is too short, a field is
// out of range, or the feedback doesn't suit the kind.
pub fn Header.decode(packet: [u8]) -> Header? {
  if packet.size < header_size { return none }
  feedback: Feedback? = if packet[6] == no_feedback {
    none
  } else {
    Feedback { path: try PathId.of(packet[6]), congestion: try Congestion.of(packet[7]) }
  }

  // Nearly every header is a packet's, whose byte is just its mark.
  var kind = Kind.packet, mark = packet[5]
  if mark > max_congestion {
    kind = try Kind.all.get(mark >> kind_shift)
    mark &= mark_mask
    if not can_carry(kind, feedback) { return none }
  }

  Header {
    source: packet.load_be16(0),
    destination: packet.load_be16(2),
    path: try PathId.of(packet[4]),
    congestion: try Congestion.of(mark),
    feedback,
    kind,
  }
}

pub proof fn header_reads_back(header: Header) { claim Header.decode(header.encode()) == header }
