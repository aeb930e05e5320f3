import ./roll { Roll }
import ./samples { bell_and_pat, pair }
import ./spelling { Word }

test "a teacher who shares a pupil's vowel can do it alone" {
  expect shortest_way_home(Lab(bell_and_pat(["TEN"], 1))) == some([pair(0, 2), pair(1, 2)])
}

test "with vowels of their own, one teacher is never enough, and two take five swaps" {
  expect shortest_way_home(Lab(bell_and_pat(["TIN", "BOG"], 1))) is none
  expect shortest_way_home(Lab(bell_and_pat(["TIN", "BOG"], 2)))?.size == 5
}

test "it goes on from the middle of a game" {
  var lab = Lab(bell_and_pat(["TEN"], 1))
  lab.swap(pair(0, 2))
  expect shortest_way_home(lab) == some([pair(1, 2)])
  lab.swap(pair(1, 2))
  expect shortest_way_home(lab) == some([])
}

// Tries every order of swaps on the real machine.
fn fewest_swaps(lab: Lab) -> Int? {
  if lab.is_solved() { return 0 }
  var counts = List<Int>()
  for first in 0..lab.words.size {
    for second in first + 1..lab.words.size {
      next = lab.after([Pair { first, second }]) else continue
      if fewest_swaps(next) is some(count) { counts.push(count + 1) }
    }
  }

  counts.min()
}

const staff: List<Word> = ["TEN", "CUP", "BOG", "HAT", "DIG", "PIN", "RED", "MUD", "FAN", "TOP"]

test "it agrees with trying everything, wherever the game has got to" (
  is_trio: Bool,
  picks: (u8, u8, u8),
  goggles: u8,
  moves: (u8, u8),
) {
  set_time_limit(120s)
  teachers = [picks.0, picks.1, picks.2].map(pick => staff[Int(pick) % staff.size])
  roll = if is_trio {
    Roll.of(["BELL", "CAT", "HUM"], [1, 2, 0], teachers, 2) else panic("it makes BALL, CUT and HEM")
  } else {
    bell_and_pat(teachers, 1 + Int(goggles) % 3)
  }

  var lab = Lab(roll)
  pairs = lab.pairs()
  for move in [moves.0, moves.1] { lab = lab.after([pairs[Int(move) % pairs.size]]) else lab }

  route = shortest_way_home(lab)
  expect route?.size == fewest_swaps(lab)
  if route is some(steps) { expect lab.after(steps)?.words == some(roll.names()) }
}
