test "every seed gives a class of the right shape" (level: Level, seed: u32) {
  set_time_limit(120s)
  lesson = make_lesson(level, seed) else panic("no class was found")
  roll = lesson.roll()
  expect roll.pupils.size == level.pupils and roll.teachers.size == 4
  expect roll.goggles == 2 and lesson.par() >= level.least_par
  expect roll.names()
    .all(name => clue_of(name) is not none and vowels_of(name).size == level.vowels)
  expect Set.of(roll.names().map(name => spelling.frame_of(name))).size == roll.size()
}

test "a seed always gives the same class, and the next seed another" {
  expect make_lesson(:juniors, 7) == make_lesson(:juniors, 7)
  expect make_lesson(:juniors, 7) != make_lesson(:juniors, 8)
}
