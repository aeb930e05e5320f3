import random
import ./home_made { HomeMade }
import ./samples { designed, random_design, timetabled }
import ./term

fn par_of(design: Design) -> Int? {
  :playable(lesson) = (HomeMade { design }).check() else return none
  lesson.par()
}

fn staff(names: Str, woke_as: Str) -> Design? {
  find_teachers(designed(names, woke_as, "", 0).pupils)
}

test "one teacher is found where one is enough" {
  found = staff("BOAT MEAN", "BEAT MOAN") else panic("LOAD would do")
  expect found.teachers.size == 1 and found.goggles == 1 and par_of(found) == 2
}

test "pupils with one vowel and pupils with two each get a teacher" {
  found = staff("CAT HOT BOAT MEAN", "COT HAT BEAT MOAN") else panic("BAG and LOAD would do")
  expect found.teachers.size == 2 and par_of(found) == 4
}

// Few words take both of these vowels or can pass them on, and the pupils have those consonants.
expect staff("MODEL DEAR", "MEDAL DOER") is none
expect staff("CAT HOT", "CUT HAT") is none and staff("ZEBRA -", "- -") is none

test "there are teachers for the pupils of every class on the timetable" {
  pupils = timetabled(each(1..=term.class_count)).roll().pupils
  found = find_teachers(pupils.map(pupil => Sleeper { name: pupil.name, woke_as: pupil.woke_as }))
  expect found is some(design) and par_of(design) is not none
}

test "whatever is found passes the check" (seed: u32) {
  set_time_limit(120s)
  var rng = random.new(seed)
  pupils = random_design(edit rng).pupils
  found = find_teachers(pupils) else return
  expect found.pupils == pupils and par_of(found) is not none
}

// It isn't bound to find a team that exists, so this is a fixed sample.
test "teachers are found wherever some that were drawn by chance would do" {
  set_time_limit(120s)
  var rng = random.new(each(0..2_000))
  chance = random_design(edit rng)
  expect par_of(chance) is none or find_teachers(chance.pupils) is not none
}
