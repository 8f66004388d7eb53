// Draws a plan of minutes 0 to 11, with a letter for each.
fn drawn(commitments: [Commitment]) -> Text {
  var text = ""
  for activity in plan(commitments, 0, 12) { text.push_char(Char("z.wgdtWC"[Int(activity)])) }
  text
}

const shift = Commitment {
  kind: :shift,
  start: 4,
  end: 7,
  get_ready: 1,
  travel_before: 2,
  travel_after: 1,
  wind_down: 3,
}

test "a commitment's parts come in order" {
  expect drawn([]) == "............"
  expect drawn([shift]) == ".gttWWWtwww."
  expect drawn([Commitment { ..shift, kind: :call_out }]) == ".gttCCCtwww."
  expect drawn([Commitment { ..shift, kind: :duty }]) == ".gttdddtwww."
  expect drawn([Commitment { kind: :travel, start: 2, end: 3 }]) == "..t........."
}

test "the more pressing demand wins, in whatever order they're given" {
  duty = Commitment { kind: :duty, start: 0, end: 10 }
  call = Commitment { kind: :call_out, start: 6, end: 8 }
  expect drawn([shift, duty, call]) == "ddttWWCCddw."
  expect drawn([call, duty, shift]) == "ddttWWCCddw."
}

test "getting ready for the next shift cuts winding down short" {
  next = Commitment { kind: :shift, start: 11, end: 20, get_ready: 2 }
  expect drawn([shift, next]) == ".gttWWWtwggW"
}

test "only the part of a commitment that's inside the plan counts" {
  expect drawn([Commitment { ..shift, start: -50, end: 1 }]) == "Wtwww......."
  expect drawn([Commitment { ..shift, start: 13, end: 50 }]) == "..........gt"
  expect drawn([Commitment { ..shift, start: 500, end: 600 }]) == "............"
  expect drawn([Commitment { ..shift, start: -600, end: -500 }]) == "............"
}
