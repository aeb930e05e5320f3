// Moving from one class to another.
import router
import ./rules/catalogue { ClassId }
import ./rules/intake { Level }
import ./rules/term

// Seeds stay short, so that a class's number is easy to pass on.
const seed_count = 100_000

pub fn open_surprise(level: Level) { open(:surprise(level, u32(Random.below(seed_count)))) }

// After the last class on the timetable come the hardest surprises.
pub fn open_class_after(id: ClassId) {
  match id {
    :timetabled(number) if number < term.class_count => open(:timetabled(number + 1))
    :timetabled(_) => open_surprise(:seniors)
    :surprise(level, _) => open_surprise(level)
  }
}

fn open(id: ClassId) { router.push("?class={id.code()}") }
