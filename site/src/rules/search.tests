import random
import ./intake { Level }
import ./roll { Roll }
import ./samples { bell_and_pat, pair, random_design, timetabled }
import ./spelling { Word }
import ./survey { Survey }
import ./term

test "a teacher who shares a pupil's vowel can do it alone" {
  expect shortest_way_home(Lab(bell_and_pat(["TEN"], 1))) == some([pair(0, 2), pair(1, 2)])
}

test "with vowels of their own, one teacher is never enough, and two take five swaps" {
  expect shortest_way_home(Lab(bell_and_pat(["TIN", "BOG"], 1))) is none
  expect shortest_way_home(Lab(bell_and_pat(["TIN", "BOG"], 2)))?.size == 5
}

test "it goes on from the middle of a game" {
  var lab = Lab(bell_and_pat(["TEN"], 1))
  lab.swap(pair(0, 2))
  expect shortest_way_home(lab) == some([pair(1, 2)])
  lab.swap(pair(1, 2))
  expect shortest_way_home(lab) == some([])
}

// Tries every order of swaps on the real machine.
fn fewest_swaps(lab: Lab) -> Int? {
  if lab.is_solved() { return 0 }
  var counts = List<Int>()
  for first in 0..lab.words.size {
    for second in first + 1..lab.words.size {
      next = lab.after([Pair { first, second }]) else continue
      if fewest_swaps(next) is some(count) { counts.push(count + 1) }
    }
  }

  counts.min()
}

const staff: List<Word> = ["TEN", "CUP", "BOG", "HAT", "DIG", "PIN", "RED", "MUD", "FAN", "TOP"]

test "it agrees with trying everything, wherever the game has got to" (
  is_trio: Bool,
  picks: (u8, u8, u8),
  goggles: u8,
  moves: (u8, u8),
) {
  set_time_limit(120s)
  teachers = [picks.0, picks.1, picks.2].map(pick => staff[Int(pick) % staff.size])
  roll = if is_trio {
    Roll.of(["BELL", "CAT", "HUM"], [1, 2, 0], teachers, 2) else panic("it makes BALL, CUT and HEM")
  } else {
    bell_and_pat(teachers, 1 + Int(goggles) % 3)
  }

  var lab = Lab(roll)
  pairs = lab.pairs()
  for move in [moves.0, moves.1] { lab = lab.after([pairs[Int(move) % pairs.size]]) else lab }

  route = shortest_way_home(lab)
  expect route?.size == fewest_swaps(lab)
  if route is some(steps) { expect lab.after(steps)?.words == some(roll.names()) }
}

// Returns how many positions it compared.
fn compare_everywhere(start: Lab) -> Int {
  survey = Survey(start)
  for lab in survey.labs {
    route = shortest_way_home(lab)
    expect route?.size == survey.fewest_from(lab)
    if route is some(steps) { expect lab.after(steps)?.words == some(lab.roll.names()) }
  }

  survey.labs.size
}

test "it agrees with trying everything, in every position of every class on the timetable" {
  set_time_limit(120s)
  positions = [3, 13, 77, 77, 392, 820, 201, 936, 96, 9301, 1726, 832]
  number = each(1..=term.class_count)
  expect compare_everywhere(timetabled(number).start()) == positions[number - 1]
}

fn surprise(level: Level, seed: u32) -> Lab {
  intake.make_lesson(level, seed)?.start() else panic("every seed gives a class")
}

test "it agrees in every position of a few surprise classes" {
  set_time_limit(120s)
  expect compare_everywhere(surprise(each(Level.all), u32(each(0..5)))) > 100
}

// A whole surprise class can have tens of thousands of positions, so this begins a few swaps in.
test "it agrees in the rest of any surprise class" (level: Level, seed: u32, moves: [u8; 4]) {
  set_time_limit(120s)
  var lab = surprise(level, seed)
  for move in moves {
    choices = lab.pairs().filter_map(pair => lab.after([pair]))
    if not choices.is_empty() { lab = choices[Int(move) % choices.size] }
  }

  _ = compare_everywhere(lab)
}

test "it agrees in every position of a small home-made class, with a way home or without" (
  seed: u32,
) {
  set_time_limit(120s)
  var rng = random.new(seed)
  design = random_design(edit rng, most_pupils: 3, most_teachers: 3)
  _ = compare_everywhere(Lab(design.roll() else panic("it's fair")))
}

test "it agrees in the rest of a home-made class of any size" (seed: u32) {
  set_time_limit(120s)
  var rng = random.new(seed)
  roll = random_design(edit rng).roll() else panic("it's fair")
  var lab = Lab(roll)

  // The walk keeps to where there's a way home while it can, since most other positions are plainly
  // lost. It ends when few enough pairs are left to try every order.
  while lab.pairs().count(pair => not lab.swaps.has(pair) and lab.has_goggles_for(pair)) > 10 {
    choices = lab.pairs().filter_map(pair => lab.after([pair]))
    next = rng.choice(choices) else break
    lab = choices.first_where(choice => has_quick_way(choice)) else next
  }

  _ = compare_everywhere(lab)
}

fn has_quick_way(lab: Lab) -> Bool {
  var effort = Effort { left: 200 }
  route = way_home_within(lab, edit effort) catch _ { return false }
  route is some(steps) and steps.size > 1
}

test "it sees at once that no teacher can carry a pupil's vowel" {
  pupils: List<Word> = ["BAG", "BET", "PIT", "POP", "BULL", "MESS"]
  roll = Roll.of(pupils, [1, 2, 3, 4, 5, 0], ["FAN", "PEN", "HEM", "FELL"], 3)
    else panic("it's a fair accident")
  expect shortest_way_home(Lab(roll)) is none
}

test "with too little effort it gives up, and never gives another answer" {
  lab = Lab(bell_and_pat(["TIN", "BOG", "HUM"], each(1, 2)))
  var plenty = Effort {}
  answer = way_home_within(lab, edit plenty)
  needed = most_positions - plenty.left
  for allowed in 0..needed {
    var effort = Effort { left: allowed }
    expect way_home_within(lab, edit effort) fails TooTangled {}
  }

  var enough = Effort { left: needed }
  expect needed > 0 and way_home_within(lab, edit enough) == answer
}

fn positions_for(lab: Lab) -> Int {
  var effort = Effort {}
  expect way_home_within(lab, edit effort) is not none
  most_positions - effort.left
}

test "no timetabled or surprise class is anywhere near too tangled" (level: Level, seed: u32) {
  set_time_limit(120s)
  expect positions_for(surprise(level, seed)) < 5_000
  expect positions_for(timetabled(1 + Int(seed) % term.class_count).start()) < 5_000
}

// README.md gives this limit, and shared links rely on it.
expect most_positions == 100_000
