// Moving from one class to another.
import router
import ./rules/catalogue { ClassId }
import ./rules/intake { Level }
import ./rules/term

// Seeds stay short, so that a class's number is easy to pass on.
const seed_count = 100_000

pub fn open(id: ClassId) { router.push("?class={id.code()}") }

pub fn open_surprise(level: Level) { open(draw_surprise(level)) }

// After the last class on the timetable come the hardest surprises. None follows a home-made class.
pub fn class_after(id: ClassId) -> ClassId? {
  match id {
    :timetabled(number) if number < term.class_count => :timetabled(number + 1)
    :timetabled(_) => draw_surprise(:seniors)
    :surprise(level, _) => draw_surprise(level)
    :made(_) => none
  }
}

fn draw_surprise(level: Level) -> ClassId { :surprise(level, u32(Random.below(seed_count))) }
