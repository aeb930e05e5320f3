// What stays with a body: its skin, its hair and its clothes.
import ../rules/roll { Roll, Seat }

// Each style is two SVG paths, one behind the head and one in front of it.
pub table Hairstyle | behind: Str               | in_front: Str {
  fringe            | "M29 50c-3-42 65-42 62 0v22q-6 5-13 2H42q-7 3-13-2z" | "M32 46c-2-36 58-36 56 0q-3-6-5-12H37q-2 6-5 12z"
  spikes            | ""                        | "M33 46l-4-20 9 2-1-14 10 6 5-13 8 10 9-10 4 13 11-5-2 13 9-2-4 20q-2-10-8-14H41q-6 4-8 14z"
  bunches           | "M22 22a12 12 0 1 0 .1 0zM98 22a12 12 0 1 0 .1 0z" | "M32 47c-4-38 60-38 56 0q-5-15-28-18q-23 3-28 18z"
  curls             | "M30 56a11 11 0 0 1-5-19a12 12 0 0 1 9-18a13 13 0 0 1 17-9a13 13 0 0 1 18 0a13 13 0 0 1 17 9a12 12 0 0 1 9 18a11 11 0 0 1-5 19z" | "M33 44q-2-26 27-26t27 26a7 7 0 0 1-6-10a8 8 0 0 1-14-2a8 8 0 0 1-14 0a8 8 0 0 1-14 2a7 7 0 0 1-6 10z"
  quiff             | ""                        | "M33 47q-6-20 8-25q8-13 30-9q8 1 13-3q3 8-2 13q10 7 5 24q-2-12-9-16q-16 6-36 1q-7 4-9 15z"
  long              | "M29 48c-2-40 64-40 62 0l5 40q-10 5-20 0H44q-10 5-20 0z" | "M32 50c-5-42 60-42 56 0q-2-16-14-22q-12 8-34 8q-6 4-8 14z"
  bun               | "M60 2a12 11 0 1 0 .1 0z" | "M32 48c-4-39 60-39 56 0q-7-10-28-21q-21 11-28 21z"
  tufts             | "M38 28l-13-8 3 10-12 0 8 8-9 6 11 3-4 9 14-2zM82 28l13-8-3 10 12 0-8 8 9 6-11 3 4 9-14-2z" | ""
  parting           | ""                        | "M32 50c-7-42 62-42 56 0l-4-2q0-12-7-18q-16 5-35 1q-6 6-6 17z"
  beehive           | "M31 54q-8-16 1-28c0-32 56-32 56 0q9 12 1 28z" | "M32 46c-2-38 58-38 56 0q-8-8-12-16q-16 6-32 0q-4 8-12 16z"
}

const pupil_styles: List<Hairstyle> = [:fringe, :spikes, :bunches, :curls, :quiff, :long]
const teacher_styles: List<Hairstyle> = [:bun, :tufts, :beehive, :parting]
const skins: List<Literal> = ["#ffdcc2", "#c98e62", "#f3c29b", "#a56c45", "#e8b184"]
const pupil_hair: List<Literal> = ["#2f2320", "#c8551f", "#6b4226", "#d9a02c", "#1e2433", "#8a3324"]
const teacher_hair: List<Literal> = ["#7d7a85", "#f4f1ea", "#a8432b", "#3d3230"]
const shirts: List<Literal> = ["#0f8b8d", "#d1495b", "#6a4c93", "#c77700"]

pub data Looks {
  skin: Literal,
  hairstyle: Hairstyle,
  hair: Literal,
  shirt: Literal,
  is_teacher: Bool,
}

// The lists are read in turn from a start that depends on the class, so classmates all differ.
pub fn Looks.of(roll: Roll, seat: Seat) -> Looks {
  turn = seat + roll.pupils[0].name.bytes.sum(letter => Int(letter))
  skin = in_turn(skins, turn)
  if roll.is_pupil(seat) {
    hair = in_turn(pupil_hair, turn + roll.size())
    return Looks {
      skin,
      hairstyle: in_turn(pupil_styles, turn),
      hair,
      shirt: "#8c2a3c",
      is_teacher: false,
    }
  }

  Looks {
    skin,
    hairstyle: in_turn(teacher_styles, turn),
    hair: in_turn(teacher_hair, turn),
    shirt: in_turn(shirts, seat),
    is_teacher: true,
  }
}

fn in_turn<T: Copy>(choices: [T], turn: Int) -> T { choices[turn % choices.size] }
