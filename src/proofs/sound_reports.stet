part of sound_reports

proof fn report_ends_are_right(size: Int) {
  require 0 <= size <= 2 * block_size
  claim report_ends.size > size
    and report_ends[size]
      == if size > 4 and size % group_size == 4 {
        u32('=') + 256 * u32('\n')
      } else {
        u32.max_value()
      }
}

proof fn blocks_allow_a_report(k: Int, byte: u8) {
  require 0 <= k < block_size
  claim first_block.allows(k, byte) == fits_report(k, byte)
  claim second_block.allows(k, byte) == fits_report(block_size + k, byte)
}

proof fn name_starts_report(lines: [u8], at: Int, station: Station, resumes: Bool) {
  require 0 <= at <= lines.size - 8, is_station(lines.load_le32(at))
  require station.name == lines.load_le32(at).le_bytes(),
    resumes == (lines.load_le32(at + 4) == dots)

  spec end = if resumes { at + 8 } else { at + 4 }
  claim follows_name(lines, end, station, resumes) and is_one_part(lines, at, end)

  prove appears_at(lines, station.name, at)
}
