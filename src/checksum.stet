// The check that a motor makes of a DShot frame, which depends on its link.

// Motors only reply on a bidirectional link, whose line and checksums are inverted.
pub type Link = one_way | bidirectional

pub spec fn passes_check(frame: u32, link: Link) -> Bool {
  xor_of_nibbles = (frame / 0x1000) ^ (frame / 0x100 % 16) ^ (frame / 0x10 % 16) ^ (frame % 16)
  xor_of_nibbles == if link is :bidirectional { 15 } else { 0 }
}
