fn station(code: Int) -> Station {
  var name = [u8(0); 4]
  for at in 0..4 { name[at] = 'A' + u8(code / Int(26).pow(at) % 26) }
  Station { name }
}

test "stations are numbered and sorted as a Map would have them, however many there are" (
  step: u16,
) {
  count = each(0, 1, 9, 99, 100, 700)
  var stations = Stations.new(each(0, 200)), plain = Map<Station, Bool>()
  for at in 0..count + count / 2 {
    name = station(at % count * (2 * Int(step) + 1))
    expect stations.number(name) == plain.position_or_insert(name, true)
  }

  expect stations.order().map(number => stations.at(number))
    == plain.keys().sorted_by(key => key.name)
}
