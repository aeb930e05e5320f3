test "a code names its class" (level: Level, seed: u32) {
  for id in [ClassId.surprise(level, seed), ClassId.timetabled(1), ClassId.timetabled(12)] {
    expect ClassId.parse(id.code()) == id
  }
}

test "a mistyped code names nothing" {
  code =
    each("", "0", "13", "-1", "x", "juniors", "juniors-", "juniors--1", "juniors-4294967296", "é-1")
  expect ClassId.parse(code) is none
}

expect ClassId.timetabled(1).period()?.title == "The Accident"
expect ClassId.timetabled(12).period()?.title == "Final Exam"
expect ClassId.surprise(:infants, 9).period()?.lesson == intake.make_lesson(:infants, 9)
