import ./samples { sample }

// The copies are on lines 1, 2 and so on.
fn kept_from(copies: [Str]) -> Kept {
  var kept = Kept(sample(copies[0]))
  for at in 1..copies.size { kept.add_copy(sample(copies[at], line: at + 1)) }
  kept
}

test "a repeat is only counted" {
  expect kept_from(["11111=", "11111="]) == Kept { piece: sample("11111="), copies: 2 }
}

test "the better of two copies is kept, whichever comes first" {
  (better, worse) = each(
    ("11111 22222=", "11111 2x222="),
    ("11111 22222=", "11111 22222"),
    ("11111 22222 ...", "11111 22222"),
    ("11111 2x222=", "11111 22222"),
    ("11111 2x222=", "1x111 2x222="),
    ("11111 22222 3", "11111"),
  )
  expect kept_from([better, worse]) == Kept { piece: sample(better), copies: 2 }
  expect kept_from([worse, better]) == Kept { piece: sample(better, line: 2), copies: 2 }
}

test "of two sound copies that differ, the longer or else the first is kept, and the other noted" {
  expect kept_from(["11111=", "11117=", "11111="])
    == Kept { piece: sample("11111="), copies: 3, rival_line: 2 }
  expect kept_from(["11111=", "11111 22222="])
    == Kept { piece: sample("11111 22222=", line: 2), copies: 2, rival_line: 1 }
}
