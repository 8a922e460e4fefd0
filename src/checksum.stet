// The check that a motor makes of a DShot frame, which depends on its link.

// Motors only reply on a bidirectional link, whose line and checksums are inverted.
pub type Link = one_way | bidirectional

// A frame's last four bits are a checksum of the other twelve.
pub const frame_bits = 16

pub inline fn is_wrong(frame: u32, link: Link) -> Bool {
  claim result == not passes_link_check(frame, link)

  folded = frame ^ (frame >> 8)
  (folded ^ (folded >> 4)) & 0xf != match link {
    :one_way => 0
    :bidirectional => 0xf
  }
}

pub spec fn passes_link_check(frame: u32, link: Link) -> Bool {
  xor_of_nibbles = (frame / 0x1000 % 16) ^ (frame / 0x100 % 16) ^ (frame / 0x10 % 16) ^ (frame % 16)
  xor_of_nibbles == if link is :bidirectional { 15 } else { 0 }
}

// True if there's a link, and this frame fails its check.
pub spec fn fails_link_check(frame: u32, link: Link?) -> Bool {
  link is some(checked) and not passes_link_check(frame, checked)
}
