// The form in which a class is made and checked.
import icons { Icon }
import ../making
import ../rules/design { Design, Sleeper, least_pupils, most_goggles }
import ../rules/drafts { Form }
import ../rules/home_made { HomeMade, Verdict, longest_title }
import ../rules/mistakes
import ../rules/roll { Seat, most_pupils, most_teachers }
import ../rules/staffing
import ../sharing
import ./top_bar { Sheet, TopBar }
import ./word_field { WordField }

pub view Maker(form: Form) {
  var sheet: Sheet? = none
  var is_final = false

  // A verdict holds for just the design that it was given for, though the title may change.
  var checked: (Design, Verdict)? = none
  live is_title_too_long = making.class.title_length() > longest_title
  live verdict: Verdict? = if @checked is some((design, given)) and design == making.class.design {
    if @is_title_too_long { :unfair } else { given }
  } else {
    none
  }

  live is_playable = @verdict is some(:playable(_))

  // These are the pupils that no teachers were found for.
  var unstaffed: List<Sleeper>? = none

  action check(was_asked: Bool = true) {
    restart if running

    @is_final = true
    @checked = none
    @unstaffed = none
    await let_it_show()
    design = copy making.class.design
    @checked = (design, HomeMade { design }.check())
    await next_draw()
    if @verdict == :unfair {
      Window.focus_match(".maker [aria-invalid=true]", 0)
    } else if was_asked {
      Window.scroll_into_view("answer")
    }
  }

  action find_teachers() {
    skip if running

    if mistakes.any_in_pupils(making.class.design) { return check() }
    asked_in = making.form
    await let_it_show()
    if making.form != asked_in { return }
    pupils = copy making.class.design.pupils
    found = staffing.find_teachers(pupils) else {
      @unstaffed = pupils
      Window.scroll_into_view("answer")
      return
    }

    making.change(it => {
      it.design.teachers = found.teachers
      it.design.goggles = found.goggles
    })

    check()
  }

  // A class that's being edited, or has just been tried out, is ready to keep straight away.
  task check_unasked {
    restart on form

    @is_final = making.class.design.roll() is not none
    if @is_final { check(was_asked: false) }
  }

  fn clear(event: PointerEvent) {
    // Clearing an edit brings back any new class, which a double click would clear too.
    if event.click_count > 1 { return }
    making.clear()
    @is_final = false
  }

  live heading: Str = if making.original is none { "Make a class" } else { "Edit a class" }
  live message: Text = if find_teachers.running {
    "Looking for teachers…"
  } else if check.running and @verdict is none {
    "Checking…"
  } else if @unstaffed == some(making.class.design.pupils) {
    "I found no teachers for these pupils, and have changed nothing."
  } else {
    announce(@verdict)
  }

  <title>"{@heading} · Back in the Wrong Body"</title>
  <div class="school light">
    <TopBar id={none} title={@heading} open={edit @sheet}/>
    <main class="maker">
      <form on.submit={check()}>
        if making.original is some(original) {
          <p class="editing">
            "Keeping this replaces “"
            <bdi>{original.shown_title()}</bdi>
            "”. Unless only the title changes, its stars and attempt won't carry over."
          </p>
        }
        <TitleField/>
        <Pupils is_final={edit @is_final}/>
        <Teachers is_final={edit @is_final} on.find={find_teachers()}/>
        <p
          id="answer"
          class="verdict"
          class.alarm={@verdict is not none and not @is_playable}
          role="status"
        >
          {@message}
        </p>
        <div class="actions">
          <button class.primary={not @is_playable}><Icon name={icons.search_check}/>"Check"</button>
          <button
            type="button"
            class.primary={@is_playable}
            disabled={not @is_playable}
            on.click={making.play()}
          >
            <Icon name={icons.play}/>"Play"
          </button>
          <button
            type="button"
            disabled={not @is_playable}
            on.click={if @verdict is some(:playable(lesson)) { making.keep(making.class, lesson) }}
          >
            <Icon name={icons.bookmark}/>"Keep"
          </button>
          <button
            type="button"
            disabled={not @is_playable}
            on.click={sharing.copy_link(making.class)}
          >
            <Icon name={icons.link}/>"Copy link"
          </button>
        </div>
        <button type="button" class="ghost clear" on.click={clear(event)}>"Clear the form"</button>
      </form>
    </main>
  </div>
}

// A search holds up the page, so this gives the browser time to paint first.
fn let_it_show() { await sleep(30ms) }

fn announce(verdict: Verdict?) -> Text {
  match verdict {
    none => "Check the class to find its par. Then it can be played, kept or shared."
    some(:unfair) => "Put right what's marked, and check again."
    some(:no_way_home) => "There's no way home for this class."
    some(:too_tangled) => "This class is too tangled to check."
    some(:playable(lesson)) => "There's a way home. Par is {lesson.par()}."
  }
}

view TitleField() {
  live length = making.class.title_length()

  <label>
    "Title"
    <input
      dir="auto"
      autocomplete="off"
      placeholder="Home-made class"
      aria-invalid={@length > longest_title}
      aria-describedby="title-note"
      value={making.typed.title}
      on.input={making.change(it => it.title = copy value)}
    />
  </label>
  <small id="title-note" class="mistake" aria-live="polite">
    if @length > longest_title {
      "A title can have {longest_title} characters, and this has {@length}."
    }
  </small>
}

view Pupils(edit is_final: Bool) {
  live design = making.class.design

  <fieldset>
    <legend>"Pupils"</legend>
    <p>"Each keeps their consonants, and wakes with a classmate's vowels."</p>
    for seat, pupil in making.typed.design.pupils key seat {
      wakings = mistakes.wakings_of(@design.pupils[seat].name)
      <div class="pupil">
        <NameField
          seat={seat}
          label="Pupil {seat + 1}"
          text={pupil.name}
          is_final={@is_final}
          on.input={making.change(it => it.design.pupils[seat].name = copy value)}
        />
        <WordField
          id="waking-{seat}"
          label="Pupil {seat + 1} wakes as"
          text={pupil.woke_as}
          options={mistakes.wakings_to_offer(@design.pupils[seat])}
          mistake={mistakes.in_waking(@design, seat)}
          is_final={@is_final}
          hint={wakings.join(" or ")}
          on.input={making.change(it => it.design.pupils[seat].woke_as = copy value)}
        />
        <Remove
          label="Remove pupil {seat + 1}"
          disabled={@design.pupils.size <= least_pupils}
          on.click={
            making.change(it => _ = it.design.pupils.remove(seat))
            Window.focus("add-pupil")
          }
        />
      </div>
    }
    <button
      id="add-pupil"
      type="button"
      disabled={@design.pupils.size >= most_pupils}
      on.click={
        making.change(it => it.design.pupils.push(Sleeper {}))
        @is_final = false
        Window.focus("name-{@design.pupils.size - 1}")
      }
    >
      <Icon name={icons.plus}/>"Add a pupil"
    </button>
  </fieldset>
}

view Teachers(edit is_final: Bool, on.find) {
  live design = making.class.design
  live has_spare_goggles = @design.goggles > @design.teachers.size

  <fieldset>
    <legend>"Teachers"</legend>
    <p>"They missed the accident, and are the go-betweens."</p>
    <div class="staff">
      for at, teacher in making.typed.design.teachers key at {
        <div class="teacher">
          <NameField
            seat={@design.pupils.size + at}
            label="Teacher {at + 1}"
            text={teacher}
            is_final={@is_final}
            on.input={making.change(it => it.design.teachers[at] = copy value)}
          />
          <Remove
            label="Remove teacher {at + 1}"
            disabled={@design.teachers.size <= 1}
            on.click={
              making.change(it => _ = it.design.teachers.remove(at))
              Window.focus("add-teacher")
            }
          />
        </div>
      }
    </div>
    <div class="row">
      <button
        id="add-teacher"
        type="button"
        disabled={@design.teachers.size >= most_teachers}
        on.click={
          making.change(it => it.design.teachers.push(""))
          @is_final = false
          Window.focus("name-{@design.names().size - 1}")
        }
      >
        <Icon name={icons.plus}/>"Add a teacher"
      </button>
      <button type="button" on.click={on.find()}>
        <Icon name={icons.wand_sparkles}/>"Find teachers"
      </button>
    </div>
    <label class="goggles">
      "Pairs of goggles"
      <select
        aria-invalid={@has_spare_goggles}
        aria-describedby="goggles-note"
        value={@design.goggles}
        on.change={making.change(it => it.design.goggles = value)}
      >
        for count in 1..=most_goggles { <option value="{count}">"{count}"</option> }
      </select>
    </label>
    <small id="goggles-note" class="mistake" aria-live="polite">
      if @has_spare_goggles { "There can't be more pairs of goggles than teachers." }
    </small>
  </fieldset>
}

view NameField(seat: Seat, label: Str, text: Str, is_final: Bool, on.input: Text) {
  <WordField
    id="name-{seat}"
    label={label}
    text={text}
    options={mistakes.names_to_offer(making.class.design, seat)}
    mistake={mistakes.in_name(making.class.design, seat)}
    is_final={is_final}
    on.input={on.input(value)}
  />
}

view Remove(label: Str, ...button) {
  <button type="button" class="ghost icon remove" aria-label={label} ...>
    <Icon name={icons.x}/>
  </button>
}
