// The twelve classes on the timetable, from the easiest to the hardest.
import ./lesson { Lesson }
import ./roll { Roll }
import ./spelling { Word }

pub data Period { title: Text, tip: Text, lesson: Lesson }

// This is worked out when the page is built, so a class with no way home stops the build.
pub const periods: List<Period> = [
  Period {
    title: "The Accident",
    tip: "BELL and PAT have swapped vowels, and now answer to BALL and PET. Pick BALL, then the teacher.",
    lesson: lesson("BELL PAT", [1, 0], "TEN", 1),
  },
  Period {
    title: "Nature Table",
    tip: "The name tags say who's who. There's one pair of goggles, so choose your teacher well.",
    lesson: lesson("CHIMP DOG BAT", [2, 0, 1], "CUT MOSS", 1),
  },
  Period {
    title: "Stationery Cupboard",
    tip: "These teachers have vowels of their own to get back. They can swap with each other, once.",
    lesson: lesson("BAG PEN", [1, 0], "MISS FLOCK", 2),
  },
  Period {
    title: "Seaside Trip",
    tip: "Two vowels travel together, in order. The first sets the eyes, and the second the mouth.",
    lesson: lesson("BAIT POOL", [1, 0], "BREAD MOAN", 2),
  },
  Period {
    title: "School Dinners",
    tip: "Three teachers, and goggles for two. Look at which vowels fit each of them.",
    lesson: lesson("HAM TIN BUN", [2, 0, 1], "LEG POT RED", 2),
  },
  Period {
    title: "Band Practice",
    tip: "A teacher who has a pupil's vowel can hand it over straight away.",
    lesson: lesson("POP JIG BAND BELL", [3, 0, 1, 2], "FIN HILL CUT", 2),
  },
  Period {
    title: "Cookery",
    tip: "Some pupil has to mind each teacher's vowels for a while. Who can?",
    lesson: lesson("SOUP PEAR BEET", [2, 0, 1], "SAIL RAID CROAK FOAL", 2),
  },
  Period {
    title: "Geography",
    tip: "Vowels needn't stand side by side to travel together.",
    lesson: lesson("CORE MILE RIVER JUNGLE DUNE", [4, 3, 0, 1, 2], "WANDER LAVA PALE PATTER", 2),
  },
  Period {
    title: "Pantomime",
    tip: "Two teachers won't be enough for this lot.",
    lesson: lesson("FAIR GROAN CHEER BEAST", [3, 2, 0, 1], "FOIL DOOR TOIL", 3),
  },
  Period {
    title: "Farm Visit",
    tip: "One E is as good as another, so there may be more than one place to fetch it from.",
    lesson: lesson("FARM BULL PECK HATCH FLOCK PEN", [4, 5, 0, 1, 2, 3], "LIP HIT DISK LIMP", 2),
  },
  Period {
    title: "Sports Day",
    tip: "Plan the last swaps first. Who can be left holding a teacher's E?",
    lesson: lesson("BAT HIT PUCK FLIP JOG", [2, 4, 1, 0, 3], "DESK WELL LEG FEN", 2),
  },
  Period {
    title: "Final Exam",
    tip: "There's just one way to do this in ten swaps. You may begin.",
    lesson: lesson("STEEL BOAST HEAD FOOD MEET READ", [5, 2, 3, 4, 1, 0], "LOUD POUR FAIL", 3),
  },
]

fn lesson(pupils: Str, donors: [Size], teachers: Str, goggles: Size) -> Lesson {
  roll = Roll.of(split_words(pupils), donors, split_words(teachers), goggles)
    else panic("{pupils} can't have that accident")
  Lesson.of(roll) else panic("{pupils} have no way home")
}

fn split_words(text: Str) -> List<Word> {
  text.words().list().map(word => Word.of(word) else panic("{word} isn't in capitals"))
}
