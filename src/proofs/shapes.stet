part of shapes

proof fn blocks_allow_groups(k: Int, byte: u8) {
  require 0 <= k < block_size
  claim first_block.allows(k, byte) == fits_groups(k, byte)
  claim second_block.allows(k, byte) == fits_groups(block_size + k, byte)
}
