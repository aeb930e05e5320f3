import crc

test "a code names its class" (level: Level, seed: u32) {
  for id in [ClassId.surprise(level, seed), ClassId.timetabled(1), ClassId.timetabled(12)] {
    expect ClassId.parse(id.code()) == id
  }
}

test "a mistyped code names nothing" {
  code =
    each("", "0", "13", "-1", "x", "juniors", "juniors-", "juniors--1", "juniors-4294967296", "é-1")
  expect ClassId.parse(code) is none
}

expect ClassId.timetabled(1).period()?.title == "The Accident"
expect ClassId.timetabled(12).period()?.title == "Final Exam"
expect ClassId.surprise(:infants, 9).period()?.lesson == intake.make_lesson(:infants, 9)

// People have shared these links, so the answers below mustn't be updated to suit a change. To
// change the word list or the class maker, give the new classes new codes, and keep the old ones.

// Everyone's real name, what the pupils woke as, the goggles and par.
fn class_at(code: Str) -> Text {
  lesson = ClassId.parse(code)?.period()?.lesson else panic("{code} opens no class")
  roll = lesson.roll()
  woke_as = roll.pupils.map(pupil => pupil.woke_as)
  "{roll.names().join(" ")} / {woke_as.join(" ")} / {roll.goggles} / {lesson.par()}"
}

test class_at {
  "infants-0"          => "STIFF BURN BALL DOG BOND POP TON / STUFF BARN BILL / 2 / 5"
  "infants-99999"      => "FLECK WALL FLIP TOLL MOST BOG SOCK / FLICK WELL FLAP / 2 / 5"
  "juniors-4821"       => "ROD HITCH FALL BET BUD STUCK HUT HULL / RED HATCH FILL BOT / 2 / 7"
  "juniors-4294967295" => "CORD DUG HIT POP CHAP SPAN PAN TALL / CURD DOG HOT PIP / 2 / 7"
  "seniors-0"          => "BEAR LOAD MAIN FEAR BROAD MEET GREEN REEL CREEK / BOAR LEAD MOAN FAIR BREAD / 2 / 8"
  "seniors-99999"      => "MOAN BOOT LOUD BEAST BROAD DEER CREEK FAIL PEER / MOON BOUT LOAD BOAST BREAD / 2 / 9"

  // Of the seeds that the page draws, these take the most drafts: 486 and 857.
  "juniors-10205"      => "TOLL MISS HUM DESK BAT BAG BAN BARN / TILL MOSS HEM DUSK / 2 / 7"
  "seniors-27455"      => "BEAR ROAM FAIR BOUT HEAR TOOL FOOL FLOOR PEER / BOAR REAM FEAR BAIT HOUR / 2 / 8"
}

// A change to the class maker may show in only a few classes, so this covers many more.
fn checksum_of_classes(level: Level) -> u32 {
  classes = List.filled_by(200, index => class_at("{level.name}-{index * 499}"))
  crc.crc32(0, classes.join("\n"))
}

test checksum_of_classes {
  :infants => 1697416237
  :juniors => 831175530
  :seniors => 477487237
}
