// Small classes for the tests of the rules.
import ./design { Design, Sleeper }
import ./lab { Pair }
import ./lesson { Lesson }
import ./roll { Roll, Seat }
import ./spelling { Word }
import ./term

// BELL and PAT in seats 0 and 1, who woke as BALL and PET. The teachers sit from seat 2 on.
pub fn bell_and_pat(teachers: [Word], goggles: Size) -> Roll {
  Roll.of(["BELL", "PAT"], [1, 0], teachers, goggles) else panic("a teacher isn't in the list")
}

pub fn pair(a: Seat, b: Seat) -> Pair { Pair.between(a, b) else panic("a pair takes two seats") }

pub fn timetabled(number: Int) -> Lesson {
  term.period(number)?.lesson else panic("class {number} isn't offered")
}

// It has a way home. But if PEP swaps with PIT and then with BEG, that's too tangled to rule out.
pub fn thicket() -> Roll {
  pupils: List<Word> = ["BILL", "MOSS", "PECK", "POP", "TON", "BUT"]
  Roll.of(pupils, [1, 0, 3, 2, 5, 4], ["BEG", "TACK", "PIN", "PIT"], 3)
    else panic("it's a fair accident")
}

// Each list is of words with spaces between, in which "-" stands for a blank.
pub fn designed(names: Str, woke_as: Str, teachers: Str, goggles: Size) -> Design {
  (before, after) = (split(names), split(woke_as))
  Design {
    pupils: List.filled_by(before.size, seat => Sleeper { name: before[seat], woke_as: after[seat] }),
    teachers: split(teachers),
    goggles,
  }
}

fn split(text: Str) -> List<Text> { text.words().list().map(word => word.replace("-", "")) }
