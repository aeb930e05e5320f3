// Small classes for the tests of the rules.
import ./lab { Pair }
import ./lesson { Lesson }
import ./roll { Roll, Seat }
import ./spelling { Word }
import ./term

// BELL and PAT in seats 0 and 1, who woke as BALL and PET. The teachers sit from seat 2 on.
pub fn bell_and_pat(teachers: [Word], goggles: Size) -> Roll {
  Roll.of(["BELL", "PAT"], [1, 0], teachers, goggles) else panic("a teacher isn't in the list")
}

pub fn pair(a: Seat, b: Seat) -> Pair { Pair.between(a, b) else panic("a pair takes two seats") }

pub fn timetabled(number: Int) -> Lesson {
  term.period(number)?.lesson else panic("class {number} isn't offered")
}
