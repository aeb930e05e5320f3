import ./attempts { had_help, resume }
import ./samples { played, timetabled }

const first = ClassId.timetabled(1)
const accident = timetabled(1)

test "the best result is kept, and a finished class starts afresh" {
  var progress = Progress()
  expect progress.next_class() == first
  progress.record(first, played(accident, [0, 2, 1, 2], takes_hint: true))
  expect progress.stars(first) == 2
  progress.record(first, played(accident, [0, 2, 1, 2]))
  progress.record(first, played(accident, [0, 2, 1, 2], takes_hint: true))
  expect progress.total_stars() == 3 and progress.next_class() == ClassId.timetabled(2)
  expect resume(progress.attempt_at(first), accident) == played(accident, [])
}

test "an attempt from a tab that missed a hint doesn't wipe it out" {
  var progress = Progress()
  progress.record(first, played(accident, [], takes_hint: true))
  progress.record(first, played(accident, [0, 2]))
  expect had_help(progress.attempt_at(first)) and not had_help(progress.attempt_at(:timetabled(2)))
  expect resume(progress.attempt_at(first), accident).had_help
}

test "a surprise class earns no stars for the timetable" {
  var progress = Progress()
  progress.record(:surprise(:infants, 1), played(accident, [0, 2, 1, 2]))
  expect progress == Progress()
}

test "only the latest attempts are kept" {
  var progress = Progress()
  for seed in 0..50 {
    progress.record(:surprise(:infants, u32(seed)), played(accident, []))
    if seed == 30 { progress.record(first, played(accident, [0, 2])) }
  }

  expect progress.attempts.size == 40 and not progress.attempts.has("infants-0")
  expect progress.attempts.has("infants-11") and not progress.attempts.has("infants-10")
  expect resume(progress.attempt_at(first), accident).lab.words == ["BELL", "PET", "TAN"]
}

test "no number of surprise classes pushes out an attempt on the timetable, or its hint" {
  var progress = Progress()
  progress.record(first, played(accident, [0, 2], takes_hint: true))
  for seed in 0..50 {
    progress.record(:surprise(:infants, u32(seed)), played(accident, [0, 2]))
  }

  resumed = resume(progress.attempt_at(first), accident)
  expect resumed.lab.words == ["BELL", "PET", "TAN"] and resumed.had_help
  expect progress.attempts.size == 40
}
