import ./syntax { is_capital }

test "a station's name is four capitals, whatever byte is in any one place" {
  var name = copy each("AAAA", "ZZZZ").bytes
  at = each(0..4)
  for byte in 0..=255 {
    name[at] = u8(byte)
    expect is_station(name.load_le32(0)) == is_capital(u8(byte))
  }
}
