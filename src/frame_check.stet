// Which frames a builder refuses: those that are too wide for its code, and those whose checksum is
// wrong for its link. `Builder.check_call` has the order of a call's refusals.

import ./checksum { Link, fails_link_check }
import ./timing { PulseCode }

pub type FrameCheck {
  pub readonly largest: u32,
  pub readonly link: Link?,  // This is there if frames have to have its checksum.
}

pub fn FrameCheck.new(code: PulseCode) -> FrameCheck {
  claim result.largest == (1 << code.frame_bits) - 1
  claim result.link == if code.frame_bits == 16 { code.dshot_link } else { none }

  FrameCheck {
    largest: u32((1 << code.frame_bits) - 1),
    link: if code.frame_bits == checksum.frame_bits { code.dshot_link } else { none },
  }
}

pub inline fn FrameCheck.is_too_wide(self, frame: u32) -> Bool { frame > @largest }

pub inline fn FrameCheck.has_wrong_checksum(self, frame: u32) -> Bool {
  @link is some(link) and checksum.is_wrong(frame, link)
}

// Tests every frame without stopping at a bad one, so that several can be tested at once.
pub inline fn FrameCheck.accepts_all(self, frames: [u32]) -> Bool {
  claim result == frames.all(frame => @accepts(frame))

  var flaws = u32(0)
  for frame in frames {
    flaws |= u32(Int(@is_too_wide(frame))) | u32(Int(@has_wrong_checksum(frame)))
  }

  flaws == 0
}

// The same for a row of a fixed size, for which this is about half a nanosecond quicker.
pub inline fn FrameCheck.accepts_row<n>(self, row: [u32; n]) -> Bool {
  require n <= 32
  claim result == every k in 0..n { @accepts(row[k]) }

  not any_lane(row, frame => @is_too_wide(frame))
    and not any_lane(row, frame => @has_wrong_checksum(frame))
}

// With a bit for each lane, this is one comparison of vectors, and no lanes have to be folded.
inline fn any_lane<n>(row: [u32; n], is_bad: pure fn(u32) -> Bool) -> Bool {
  require n <= 32
  claim result == any k in 0..n { is_bad(row[k]) }

  var bad_lanes = u32(0)
  for k in 0..n {
    bad_lanes |= if is_bad(row[k]) { u32(1) << k } else { 0 }
  }

  bad_lanes != 0
}

pub spec fn FrameCheck.accepts(self, frame: u32) -> Bool {
  frame <= @largest and not fails_link_check(frame, @link)
}
