import ./lesson { Lesson }
import ./samples { designed, played }
import ./words

fn with_teacher(teacher: Str) -> Design { designed("CAT HOT", "COT HAT", teacher, 1) }

fn bag_lesson() -> Lesson {
  roll = with_teacher("BAG").roll() else panic("it's fair")
  Lesson.of(roll) else panic("its par is 2")
}

fn Shelf.put(edit self, teacher: Str, title: Str = "", from: Str? = none) -> Bool {
  @keep(
    with_teacher(teacher),
    Kept { title, par: 2 },
    from.map(name => with_teacher(name)),
  ) catch NoRoom(_) {
    return false
  }

  true
}

// Each class's teacher, title and stars, and how many swaps its attempt has.
fn Shelf.summary(self) -> List<(Text, Text, Int, Int)> {
  @classes.map((design, kept) => {
    (design.teachers[0], kept.title, Int(kept.stars), Int(kept.attempt?.swaps.size else 0))
  })
}

// BAG's class has three stars, and a second go that's one swap in.
fn begun() -> Shelf {
  var shelf = Shelf()
  expect shelf.put("BAG", title: "First") and shelf.put("PAT", title: "Second")
  (design, lesson) = (with_teacher("BAG"), bag_lesson())
  shelf.record(design, played(lesson, [0, 2, 1, 2]))
  shelf.record(design, played(lesson, [0, 2, 1, 2], takes_hint: true))
  shelf.record(design, played(lesson, [0, 2]))
  shelf
}

test "a new title leaves the stars and the attempt, whether or not it comes by Edit" {
  var shelf = begun()
  expect shelf.put("BAG", title: "New", from: each<Str?>(none, "BAG"))
  expect shelf.summary() == [("BAG", "New", 3, 1), ("PAT", "Second", 0, 0)]
}

test "an edited class replaces the old one, and takes nothing from it" {
  var shelf = begun()
  expect shelf.put("BOG", title: "First", from: "BAG")
  expect shelf.summary() == [("PAT", "Second", 0, 0), ("BOG", "First", 0, 0)]
  expect shelf.record(with_teacher("BAG"), played(bag_lesson(), [0, 2])) fails NotKept {}
}

test "editing one class into another that's kept doesn't cost that one its stars" {
  var shelf = begun()
  expect shelf.put("BAG", title: "Second", from: "PAT")
  expect shelf.summary() == [("BAG", "Second", 3, 1)]
}

test "the 21st is refused, unless it replaces one that's still there" {
  var shelf = Shelf()
  for teacher in words.names[..20] { expect shelf.put(teacher) }
  full = shelf
  expect not shelf.put("TEN") and not shelf.put("TEN", from: "TIN") and shelf == full
  expect shelf.put(words.names[0], title: "Again") and shelf.put("TEN", from: words.names[1])
  shelf.delete(with_teacher("TEN"))
  expect shelf.put("TIN") and shelf.classes.size == 20
}

expect json.try_decode<Shelf>(json.encode(begun())) == begun()
