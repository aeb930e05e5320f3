// The twelve classes on the timetable, from the easiest to the hardest.
import ./lesson { Lesson }
import ./roll { Roll }
import ./spelling { Word }

pub data Period { title: Text, tip: Text, lesson: Lesson }

// The pupil in each seat gets the vowels of the one in `donors[seat]`.
data Plan {
  title: Text,
  tip: Text,
  pupils: Text,
  donors: List<Size>,
  teachers: Text,
  goggles: Size,
}

pub const class_count = plans.size

const plans: List<Plan> = [
  Plan {
    title: "The Accident",
    tip: "BELL and PAT have swapped vowels, and now answer to BALL and PET. Pick BALL, then the teacher.",
    pupils: "BELL PAT",
    donors: [1, 0],
    teachers: "TEN",
    goggles: 1,
  },
  Plan {
    title: "Nature Table",
    tip: "The name tags say who's who. There's one pair of goggles, so choose your teacher well.",
    pupils: "CHIMP DOG BAT",
    donors: [2, 0, 1],
    teachers: "CUT MOSS",
    goggles: 1,
  },
  Plan {
    title: "Stationery Cupboard",
    tip: "These teachers have vowels of their own to get back. They can swap with each other, once.",
    pupils: "BAG PEN",
    donors: [1, 0],
    teachers: "MISS FLOCK",
    goggles: 2,
  },
  Plan {
    title: "Seaside Trip",
    tip: "Two vowels travel together, in order. The first sets the eyes, and the second the mouth.",
    pupils: "BAIT POOL",
    donors: [1, 0],
    teachers: "BREAD MOAN",
    goggles: 2,
  },
  Plan {
    title: "School Dinners",
    tip: "Three teachers, and goggles for two. Look at which vowels fit each of them.",
    pupils: "HAM TIN BUN",
    donors: [2, 0, 1],
    teachers: "LEG POT RED",
    goggles: 2,
  },
  Plan {
    title: "Band Practice",
    tip: "Two of the teachers have the I that JOG is missing. That's less help than it looks.",
    pupils: "POP JIG BAND BELL",
    donors: [3, 0, 1, 2],
    teachers: "FIN HILL CUT",
    goggles: 2,
  },
  Plan {
    title: "Cookery",
    tip: "A pupil may have to mind a teacher's vowels for a while. Who can?",
    pupils: "SOUP PEAR BEET",
    donors: [2, 0, 1],
    teachers: "SAIL RAID CROAK FOAL",
    goggles: 2,
  },
  Plan {
    title: "Geography",
    tip: "Vowels needn't stand side by side to travel together.",
    pupils: "CORE MILE RIVER JUNGLE DUNE",
    donors: [4, 3, 0, 1, 2],
    teachers: "WANDER LAVA PALE PATTER",
    goggles: 2,
  },
  Plan {
    title: "Pantomime",
    tip: "Two teachers won't be enough for this lot.",
    pupils: "FAIR GROAN CHEER BEAST",
    donors: [3, 2, 0, 1],
    teachers: "FOIL DOOR TOIL",
    goggles: 3,
  },
  Plan {
    title: "Farm Visit",
    tip: "One E is as good as another, so there may be more than one place to fetch it from.",
    pupils: "FARM BULL PECK HATCH FLOCK PEN",
    donors: [4, 5, 0, 1, 2, 3],
    teachers: "LIP HIT DISK LIMP",
    goggles: 2,
  },
  Plan {
    title: "Sports Day",
    tip: "Plan the last swaps first. Who can be left holding a teacher's E?",
    pupils: "BAT HIT PUCK FLIP JOG",
    donors: [2, 4, 1, 0, 3],
    teachers: "DESK WELL LEG FEN",
    goggles: 2,
  },
  Plan {
    title: "Final Exam",
    tip: "There's just one way to do this in ten swaps. You may begin.",
    pupils: "STEEL BOAST HEAD FOOD MEET READ",
    donors: [5, 2, 3, 4, 1, 0],
    teachers: "LOUD POUR FAIL",
    goggles: 3,
  },
]

// Classes are numbered from 1. Like any other class, each is offered only if a way home is found.
pub fn period(number: Int) -> Period? {
  plan = try plans.get(number - 1)
  roll =
    try Roll.of(split_words(plan.pupils), plan.donors, split_words(plan.teachers), plan.goggles)
  lesson = Lesson.of(roll) catch _ { panic("no class on the timetable is too tangled") }
  Period { title: plan.title, tip: plan.tip, lesson: try lesson }
}

fn split_words(text: Str) -> List<Word> {
  text.words().list().map(word => Word.of(word) else panic("{word} isn't in capitals"))
}
