// Names every class that can be played, for links and for saved progress.
import ./home_made { HomeMade }
import ./intake { Level }
import ./term { Period }

pub type ClassId = timetabled(number: Int) | surprise(level: Level, seed: u32) | made(HomeMade)

pub fn ClassId.timetable() -> List<ClassId> {
  List.filled_by(term.class_count, index => ClassId.timetabled(index + 1))
}

// Such as "3", "juniors-4821", or "made-" and then the whole class.
pub fn ClassId.code(self) -> Text {
  match self {
    :timetabled(number) => "{number}"
    :surprise(level, seed) => "{level.name}-{seed}"
    :made(class) => "made-{class.code()}"
  }
}

// What a class's progress is saved under. A home-made class is the same class whatever its title.
pub fn ClassId.key(self) -> Text {
  :made(class) = self else return @code()
  ClassId.made(HomeMade { design: class.design }).code()
}

pub fn ClassId.parse(code: Str) -> ClassId? {
  (head, tail) = code.cut('-')
  if tail is some(rest) {
    if head == "made" { return :made(try HomeMade.parse(rest)) }
    return :surprise(try Level.from_name(head), try u32.of(try rest.parse_digits(10)))
  }

  number = try head.parse_digits(10)
  if 1 <= number <= term.class_count { :timetabled(number) } else { none }
}

// A link opens the class that it was made for, so no two classes share a code either.
pub proof fn code_names_its_class(id: ClassId) {
  require id is not :timetabled(number) or 1 <= number <= term.class_count
  claim ClassId.parse(id.code()) == id
}

// Two home-made classes share their progress just when they're the same class, and neither shares
// it with a class of any other kind.
pub proof fn key_names_its_design(class: HomeMade, other: ClassId) {
  require other is not :timetabled(number) or 1 <= number <= term.class_count
  claim (ClassId.made(class).key() == other.key())
    == (other is :made(made) and made.design == class.design)
}

pub fn ClassId.period(self) -> Period? {
  claim if self is :made(class) and result is some(period) {
    class.design.is_fair()
      and class.design.describes(period.lesson.roll())
      and period.title == class.shown_title()
  }

  match self {
    :timetabled(number) => term.period(number)
    :surprise(level, seed) => Period {
      title: "{level.title}, no. {seed}",
      tip: "This class was made up on the spot, and I've checked that it has a way home.",
      lesson: try intake.make_lesson(level, seed),
    }
    :made(class) => {
      :playable(lesson) = class.check() else return none
      Period {
        title: class.shown_title(),
        tip: "Somebody made this class by hand, and I've checked that it has a way home.",
        lesson,
      }
    }
  }
}
