// A home-made class as its maker gave it, and the rules that it has to keep. One comes from the
// form, from a link or from storage, so it may hold anything until `Design.roll` has taken it.
import bytes { Bytes }
import json { Json }
import unicode
import ./lesson { Lesson }
import ./roll { Pupil, Roll }
import ./spelling { Word, frame_of, share_consonants, vowels_of }
import ./words { clue_of, is_listed }

pub const least_pupils = 2
pub const most_goggles = 3

pub data Sleeper { name: Text = "", woke_as: Text = "" }
pub Sleeper is Bytes
pub Sleeper is Json

// Two classes are the same class just when their designs are equal.
pub data Design { pupils: List<Sleeper>, teachers: List<Text>, goggles: Size }
pub Design is Bytes
pub Design is Json

pub fn Design.names(self) -> List<Text> { @pupils.map(pupil => pupil.name) + @teachers }

// A word may be typed in either case, and a phone's keyboard may put a space after it.
pub fn tidy(typed: Str) -> Text { unicode.trim(typed).upper_ascii() }

pub fn Design.tidied(self) -> Design {
  Design {
    pupils: @pupils.map(pupil => Sleeper { name: tidy(pupil.name), woke_as: tidy(pupil.woke_as) }),
    teachers: @teachers.map(teacher => tidy(teacher)),
    goggles: @goggles,
  }
}

// The whole rule for who may be in a home-made class.
pub spec fn Design.is_fair(self) -> Bool {
  2 <= @pupils.size <= 6
    and 1 <= @teachers.size <= 4
    and 1 <= @goggles <= 3
    and @goggles <= @teachers.size
    and (every name in @names() { is_listed(name) and clue_of(name) is not none })
    and @names().all_distinct(name => frame_of(name))
    and (every pupil in @pupils {
      is_listed(pupil.woke_as)
        and pupil.woke_as != pupil.name
        and share_consonants(pupil.name, pupil.woke_as)
    })
    and is_permutation(
      @pupils.map(pupil => vowels_of(pupil.woke_as)),
      @pupils.map(pupil => vowels_of(pupil.name)),
    )
}

pub spec fn Design.describes(self, roll: Roll) -> Bool {
  roll.pupils.size == @pupils.size
    and roll.teachers.size == @teachers.size
    and roll.goggles == @goggles
    and (every seat, pupil in roll.pupils {
      pupil.name == @pupils[seat].name and pupil.woke_as == @pupils[seat].woke_as
    })
    and every at, teacher in roll.teachers { teacher == @teachers[at] }
}

// It's none if the design breaks any rule. mistakes.stet says which.
pub fn Design.roll(self) -> Roll? {
  claim if result is some(roll) { @is_fair() and @describes(roll) }

  if not (1 <= @goggles <= min(@teachers.size, most_goggles)) { return none }
  if not @names().all(name => clue_of(name) is not none) { return none }
  frames = @names().map(name => frame_of(name))
  if any seat in 0..frames.size { frames[..seat].has(frames[seat]) } { return none }

  var pupils = List<Pupil>(), teachers = List<Word>()
  for seat, pupil in @pupils {
    invariant pupils.size == seat and every at in 0..seat {
      pupils[at].name == @pupils[at].name and pupils[at].woke_as == @pupils[at].woke_as
    }

    pupils.push(Pupil { name: try Word.of(pupil.name), woke_as: try Word.of(pupil.woke_as) })
  }

  for teacher in @teachers { teachers.push(try Word.of(teacher)) }

  roll = try Roll.woken(pupils, teachers, @goggles)
  prove roll.pupils.map(pupil => vowels_of(pupil.name))
    == @pupils.map(pupil => vowels_of(pupil.name))
  prove roll.pupils.map(pupil => vowels_of(pupil.woke_as))
    == @pupils.map(pupil => vowels_of(pupil.woke_as))
  prove @names().all_distinct(name => frame_of(name))
  roll
}

pub type Verdict = unfair | no_way_home | too_tangled | playable(Lesson)

pub fn Design.check(self) -> Verdict {
  claim if result is :playable(lesson) { @is_fair() and @describes(lesson.roll()) }

  roll = @roll() else return :unfair
  lesson = Lesson.of(roll) catch _ { return :too_tangled }
  :playable(lesson else return :no_way_home)
}
