import ./attempts { had_help, resume }
import ./samples { timetabled }

const first = ClassId.timetabled(1)

fn played(seats: [Size], takes_hint: Bool = false) -> Game {
  var game = Game(timetabled(1))
  if takes_hint { game.play(:hint) }
  for seat in seats { game.play(:pick(seat)) }
  game
}

test "the best result is kept, and a finished class starts afresh" {
  var progress = Progress()
  expect progress.next_class() == first
  progress.record(first, played([0, 2, 1, 2], takes_hint: true))
  expect progress.stars(first) == 2
  progress.record(first, played([0, 2, 1, 2]))
  progress.record(first, played([0, 2, 1, 2], takes_hint: true))
  expect progress.total_stars() == 3 and progress.next_class() == ClassId.timetabled(2)
  expect resume(progress.attempt_at(first), timetabled(1)) == played([])
}

test "an attempt from a tab that missed a hint doesn't wipe it out" {
  var progress = Progress()
  progress.record(first, played([], takes_hint: true))
  progress.record(first, played([0, 2]))
  expect had_help(progress.attempt_at(first)) and not had_help(progress.attempt_at(:timetabled(2)))
  expect resume(progress.attempt_at(first), timetabled(1)).had_help
}

test "a surprise class earns no stars for the timetable" {
  var progress = Progress()
  progress.record(:surprise(:infants, 1), played([0, 2, 1, 2]))
  expect progress == Progress()
}

test "only the latest attempts are kept" {
  var progress = Progress()
  for seed in 0..50 {
    progress.record(:surprise(:infants, u32(seed)), played([]))
    if seed == 30 { progress.record(first, played([0, 2])) }
  }

  expect progress.attempts.size == 40 and not progress.attempts.has("infants-0")
  expect progress.attempts.has("infants-11") and not progress.attempts.has("infants-10")
  expect resume(progress.attempt_at(first), timetabled(1)).lab.words == ["BELL", "PET", "TAN"]
}

test "no number of surprise classes pushes out an attempt on the timetable, or its hint" {
  var progress = Progress()
  progress.record(first, played([0, 2], takes_hint: true))
  for seed in 0..50 {
    progress.record(:surprise(:infants, u32(seed)), played([0, 2]))
  }

  resumed = resume(progress.attempt_at(first), timetabled(1))
  expect resumed.lab.words == ["BELL", "PET", "TAN"] and resumed.had_help
  expect progress.attempts.size == 40
}
