import ./samples { sample }

// The copies are on lines 1, 2 and so on.
fn kept_from(copies: [Str]) -> Kept {
  var kept = Kept(sample(copies[0]))
  for at in 1..copies.size { kept.add_copy(sample(copies[at], line: at + 1)) }
  kept
}

test "a repeat is only counted" {
  expect kept_from(["11111=", "11111="]) == Kept(sample("11111="), copies: 2)
}

test "the better of two copies is kept, whichever comes first" {
  (better, worse) = each(
    ("11111 22222=", "11111 2x222="),
    ("11111 22222=", "11111 22222"),
    ("11111 22222 ...", "11111 22222"),
    ("11111 2x222=", "11111 22222"),
    ("11111 2x222=", "1x111 2x222="),
    ("11111 22222 3", "11111"),
  )
  expect kept_from([better, worse]) == Kept { ..Kept(sample(better)), copies: 2 }
  expect kept_from([worse, better]) == Kept { ..Kept(sample(better, line: 2)), copies: 2 }
}

// The copy that's shown, how many there were, and the line of its rival.
fn outcome(copies: [Str]) -> (Piece, Int, Int?) {
  kept = kept_from(copies)
  (kept.piece, kept.copies, kept.rival_line())
}

test "of sound versions, the one with most copies is shown, or else the longer, or else the first" {
  expect outcome(["11111=", "11117=", "11111="]) == (sample("11111="), 3, 2)
  expect outcome(["11111 22222=", "11111=", "11111="]) == (sample("11111=", line: 2), 3, 1)
  expect outcome(["11111=", "11111 22222="]) == (sample("11111 22222=", line: 2), 2, 1)
  expect outcome(["11111=", "11117=", "11117=", "11111="]) == (sample("11111="), 4, 2)
}

test "a NIL is a sound version, which beats any damaged copy" {
  expect outcome(["11111=", "NIL=", "NIL="]) == (sample("NIL=", line: 2), 3, 1)
  expect outcome(["1x111=", "NIL=", "11111"]) == (sample("NIL=", line: 2), 3, none)
  expect outcome(["=", "NIL=", "NIL="]) == (sample("NIL=", line: 2), 3, none)
}

test "it isn't the same version as a split report's last piece that has no groups" {
  var kept = kept_from(["... =", "NIL=", "NIL="])
  kept.fit(Joins { before: false, after: false })
  expect (kept.piece, kept.copies, kept.rival_line()) == (sample("NIL=", line: 2), 3, 1)
}

test "the first version wins a tie even if all the copies are on one line" {
  var kept = Kept(sample("11111="))
  for text in ["11117=", "11117=", "11111="] { kept.add_copy(sample(text)) }
  expect kept.piece == sample("11111=")
}

test "damaged copies get no vote, for a sound version or among themselves" {
  expect outcome(["11111", "1x111=", "11111=", "11111", "11117=", "11117="])
    == (sample("11117=", line: 5), 6, 3)
  expect outcome(["1x111=", "1x117=", "1x117="]) == (sample("1x111="), 3, none)
  expect outcome(["11111", "11117", "11117"]) == (sample("11111"), 3, none)
}
