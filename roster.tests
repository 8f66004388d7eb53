import ./helpers { letters, line }

// Draws a plan of minutes 0 to 11.
fn twelve_minutes(commitments: [Commitment]) -> Text { letters(plan(commitments, 0, 12)) }

const short_shift = line(:shift, 4, 7, [1, 2, 1, 3])

test "a commitment's parts come in order" {
  expect twelve_minutes([]) == "............"
  expect twelve_minutes([short_shift]) == ".gttWWWtwww."
  expect twelve_minutes([Commitment { ..short_shift, kind: :call_out }]) == ".gttCCCtwww."
  expect twelve_minutes([Commitment { ..short_shift, kind: :duty }]) == ".gttdddtwww."
  expect twelve_minutes([line(:travel, 2, 3)]) == "..t........."
}

test "the more pressing demand wins, in whatever order they're given" {
  duty = line(:duty, 0, 10)
  call = line(:call_out, 6, 8)
  expect twelve_minutes([short_shift, duty, call]) == "ddttWWCCddw."
  expect twelve_minutes([call, duty, short_shift]) == "ddttWWCCddw."
}

test "getting ready for the next shift cuts winding down short" {
  next = line(:shift, 11, 20, [2, 0, 0, 0])
  expect twelve_minutes([short_shift, next]) == ".gttWWWtwggW"
}

test "only the part of a commitment that's inside the plan counts" {
  expect twelve_minutes([Commitment { ..short_shift, start: -50, end: 1 }]) == "Wtwww......."
  expect twelve_minutes([Commitment { ..short_shift, start: 13, end: 50 }]) == "..........gt"
  expect twelve_minutes([Commitment { ..short_shift, start: 500, end: 600 }]) == "............"
  expect twelve_minutes([Commitment { ..short_shift, start: -600, end: -500 }]) == "............"
}
