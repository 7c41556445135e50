// The header that a packet carries across the fabric, and its eight bytes on the wire:
//
//     0-1  source leaf, big-endian         5  worst congestion so far
//     2-3  destination leaf, big-endian    6  feedback's path, or 0xff for no feedback
//     4    path                            7  feedback's congestion, or 0 for no feedback

must not panic

import ./units { Congestion, LeafId, PathId }

pub const header_size = 8

const no_feedback: u8 = 0xff

// The congestion of a path that runs the other way, from a packet's destination to its source.
pub data Feedback { path: PathId, congestion: Congestion }

pub data Header {
  source: LeafId,
  destination: LeafId,
  path: PathId,
  congestion: Congestion = 0,  // The worst of the links that the packet has crossed.
  feedback: Feedback? = none,
}

// Records the congestion of a link that the packet is about to cross, if it's the worst so far.
pub fn Header.stamp(edit self, congestion: Congestion) {
  claim self == Header { ..old self, congestion: max(old @congestion, congestion) }

  @congestion = max(@congestion, congestion)
}

pub fn Header.encode(self) -> [u8; header_size] {
  var bytes: [u8; header_size] = [0, 0, 0, 0, u8(@path), u8(@congestion), no_feedback, 0]
  bytes.store_be16(0, u16(@source))
  bytes.store_be16(2, u16(@destination))
  if @feedback is some(feedback) {
    bytes[6] = u8(feedback.path)
    bytes[7] = u8(feedback.congestion)
  }

  bytes
}

// Reads the header at the start of a packet. Returns none if the packet is too short, or a field is
// out of range.
pub fn Header.decode(packet: [u8]) -> Header? {
  if packet.size < header_size { return none }
  feedback: Feedback? = if packet[6] == no_feedback {
    none
  } else {
    Feedback { path: try PathId.of(packet[6]), congestion: try Congestion.of(packet[7]) }
  }

  Header {
    source: packet.load_be16(0),
    destination: packet.load_be16(2),
    path: try PathId.of(packet[4]),
    congestion: try Congestion.of(packet[5]),
    feedback,
  }
}

pub proof fn header_reads_back(header: Header) { claim Header.decode(header.encode()) == header }
