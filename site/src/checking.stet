// Check and Find teachers, for the class that's in the maker.
import ./making
import ./rules/design { Sleeper, Verdict }
import ./rules/drafts { Form }
import ./rules/home_made { Checked }
import ./rules/mistakes
import ./rules/staffing

// It calls `on.mistakes` or `on.answer` when the player should be taken to one or the other.
pub helper checker(form: Form, on.mistakes, on.answer) {
  var checked: Checked? = none
  pub live verdict: Verdict? = @checked?.verdict_on(making.class)

  // These are the pupils that no teachers were found for.
  var unstaffed: List<Sleeper>? = none

  // After a check, a word that's blank or half typed is marked as a mistake too.
  pub var marks_unfinished = false

  pub live message: Text = if find_teachers.running {
    "Looking for teachers…"
  } else if check.running and @verdict is none {
    "Checking…"
  } else if @unstaffed == some(making.class.design.pupils) {
    "I found no teachers for these pupils, and have changed nothing."
  } else {
    announce(@verdict)
  }

  // For when there are new blanks to fill in.
  pub fn allow_unfinished() { @marks_unfinished = false }

  pub action check(was_asked: Bool = true) {
    restart if running

    @marks_unfinished = true
    @checked = none
    @unstaffed = none
    await let_it_show()
    @checked = Checked(making.class.design)
    await next_draw()
    if @verdict == :unfair { on.mistakes() } else if was_asked { on.answer() }
  }

  // A class that's being edited, or has just been tried out, is ready to keep straight away.
  task check_unasked {
    restart on form

    if making.class.design.roll() is none { allow_unfinished() } else { check(was_asked: false) }
  }

  pub action find_teachers() {
    skip if running

    if mistakes.any_in_pupils(making.class.design) { return check() }
    asked_in = making.form
    await let_it_show()
    if making.form != asked_in { return }
    pupils = copy making.class.design.pupils
    found = staffing.find_teachers(pupils) else {
      @unstaffed = pupils
      return on.answer()
    }

    making.change(it => {
      it.design.teachers = found.teachers
      it.design.goggles = found.goggles
    })

    check()
  }
}

// A search holds up the page, so this gives the browser time to paint first.
fn let_it_show() { await sleep(30ms) }

fn announce(verdict: Verdict?) -> Text {
  match verdict {
    none => "Check the class to find its par. Then it can be played, kept or shared."
    some(:unfair) => "Put right what's marked, and check again."
    some(:no_way_home) => "There's no way home for this class."
    some(:too_tangled) => "This class is too tangled to check."
    some(:playable(lesson)) => "There's a way home. Par is {lesson.par()}."
  }
}
