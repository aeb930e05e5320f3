// The form in which a class is made or edited.
import icons { Icon }
import ../checking { checker }
import ../making
import ../rules/design { Sleeper, Verdict, least_pupils, most_goggles }
import ../rules/drafts { Form }
import ../rules/home_made { longest_title }
import ../rules/mistakes
import ../rules/roll { Seat, most_pupils, most_teachers }
import ../sharing
import ./top_bar { Sheet, TopBar }
import ./word_field { WordField }

pub view Maker(form: Form) {
  var sheet: Sheet? = none
  live checks = checker(
    form,
    on.mistakes: Window.focus_match(".maker [aria-invalid=true]", 0),
    on.answer: Window.scroll_into_view("answer"),
  )
  live heading: Str = if making.original is none { "Make a class" } else { "Edit a class" }

  fn clear(event: PointerEvent) {
    // Clearing an edit brings back any new class, which a double click would clear too.
    if event.click_count > 1 { return }
    making.clear()
    @checks.allow_unfinished()
  }

  <title>"{@heading} · Back in the Wrong Body"</title>
  <div class="school light">
    <TopBar id={none} title={@heading} open={edit @sheet}/>
    <main class="maker">
      <form on.submit={@checks.check()}>
        if making.original is some(original) {
          <p class="editing">
            "Keeping this replaces “"
            <bdi>{original.shown_title()}</bdi>
            "”. Unless only the title changes, its stars and attempt won't carry over."
          </p>
        }
        <TitleField/>
        <Pupils marks_unfinished={@checks.marks_unfinished} on.add={@checks.allow_unfinished()}/>
        <Teachers
          marks_unfinished={@checks.marks_unfinished}
          on.add={@checks.allow_unfinished()}
          on.find={@checks.find_teachers()}
        />
        <Answer verdict={@checks.verdict} message={@checks.message}/>
        <button type="button" class="ghost clear" on.click={clear(event)}>"Clear the form"</button>
      </form>
    </main>
  </div>
}

// What the check found, and the buttons that wait for a par.
view Answer(verdict: Verdict?, message: Str) {
  live is_playable = verdict is some(:playable(_))

  <p
    id="answer"
    class="verdict"
    class.alarm={verdict is not none and not @is_playable}
    role="status"
  >
    {message}
  </p>
  <div class="actions">
    <button class.primary={not @is_playable}><Icon name={icons.search_check}/>"Check"</button>
    <button
      type="button"
      class.primary={@is_playable}
      disabled={not @is_playable}
      on.click={making.play()}
    >
      <Icon name={icons.play}/>"Play"
    </button>
    <button
      type="button"
      disabled={not @is_playable}
      on.click={if verdict is some(:playable(lesson)) { making.keep(making.class, lesson) }}
    >
      <Icon name={icons.bookmark}/>"Keep"
    </button>
    <button type="button" disabled={not @is_playable} on.click={sharing.copy_link(making.class)}>
      <Icon name={icons.link}/>"Copy link"
    </button>
  </div>
}

view TitleField() {
  live is_too_long = making.class.has_long_title()

  <label>
    "Title"
    <input
      dir="auto"
      autocomplete="off"
      placeholder="Home-made class"
      aria-invalid={@is_too_long}
      aria-describedby="title-note"
      value={making.typed.title}
      on.input={making.change(it => it.title = copy value)}
    />
  </label>
  <small id="title-note" class="mistake" aria-live="polite">
    if @is_too_long {
      "A title can have {longest_title} characters, and this has {making.class.title_length()}."
    }
  </small>
}

view Pupils(marks_unfinished: Bool, on.add) {
  live design = making.class.design

  <fieldset>
    <legend>"Pupils"</legend>
    <p>"Each keeps their consonants, and wakes with a classmate's vowels."</p>
    for seat, pupil in making.typed.design.pupils key seat {
      wakings = mistakes.wakings_of(@design.pupils[seat].name)
      <div class="pupil">
        <NameField
          seat={seat}
          label="Pupil {seat + 1}"
          text={pupil.name}
          marks_unfinished={marks_unfinished}
          on.input={making.change(it => it.design.pupils[seat].name = copy value)}
        />
        <WordField
          id="waking-{seat}"
          label="Pupil {seat + 1} wakes as"
          text={pupil.woke_as}
          options={mistakes.wakings_to_offer(@design.pupils[seat])}
          mistake={mistakes.in_waking(@design, seat)}
          marks_unfinished={marks_unfinished}
          hint={wakings.join(" or ")}
          on.input={making.change(it => it.design.pupils[seat].woke_as = copy value)}
        />
        <Remove
          label="Remove pupil {seat + 1}"
          disabled={@design.pupils.size <= least_pupils}
          on.click={
            making.change(it => _ = it.design.pupils.remove(seat))
            Window.focus("add-pupil")
          }
        />
      </div>
    }
    <button
      id="add-pupil"
      type="button"
      disabled={@design.pupils.size >= most_pupils}
      on.click={
        making.change(it => it.design.pupils.push(Sleeper {}))
        on.add()
        Window.focus("name-{@design.pupils.size - 1}")
      }
    >
      <Icon name={icons.plus}/>"Add a pupil"
    </button>
  </fieldset>
}

view Teachers(marks_unfinished: Bool, on.add, on.find) {
  live design = making.class.design
  live has_spare_goggles = mistakes.has_spare_goggles(@design)

  <fieldset>
    <legend>"Teachers"</legend>
    <p>"They missed the accident, and are the go-betweens."</p>
    <div class="staff">
      for at, teacher in making.typed.design.teachers key at {
        <div class="teacher">
          <NameField
            seat={@design.pupils.size + at}
            label="Teacher {at + 1}"
            text={teacher}
            marks_unfinished={marks_unfinished}
            on.input={making.change(it => it.design.teachers[at] = copy value)}
          />
          <Remove
            label="Remove teacher {at + 1}"
            disabled={@design.teachers.size <= 1}
            on.click={
              making.change(it => _ = it.design.teachers.remove(at))
              Window.focus("add-teacher")
            }
          />
        </div>
      }
    </div>
    <div class="row">
      <button
        id="add-teacher"
        type="button"
        disabled={@design.teachers.size >= most_teachers}
        on.click={
          making.change(it => it.design.teachers.push(""))
          on.add()
          Window.focus("name-{@design.names().size - 1}")
        }
      >
        <Icon name={icons.plus}/>"Add a teacher"
      </button>
      <button type="button" on.click={on.find()}>
        <Icon name={icons.wand_sparkles}/>"Find teachers"
      </button>
    </div>
    <label class="goggles">
      "Pairs of goggles"
      <select
        aria-invalid={@has_spare_goggles}
        aria-describedby="goggles-note"
        value={@design.goggles}
        on.change={making.change(it => it.design.goggles = value)}
      >
        for count in 1..=most_goggles { <option value="{count}">"{count}"</option> }
      </select>
    </label>
    <small id="goggles-note" class="mistake" aria-live="polite">
      if @has_spare_goggles { "There can't be more pairs of goggles than teachers." }
    </small>
  </fieldset>
}

view NameField(seat: Seat, label: Str, text: Str, marks_unfinished: Bool, on.input: Text) {
  <WordField
    id="name-{seat}"
    label={label}
    text={text}
    options={mistakes.names_to_offer(making.class.design, seat)}
    mistake={mistakes.in_name(making.class.design, seat)}
    marks_unfinished={marks_unfinished}
    on.input={on.input(value)}
  />
}

view Remove(label: Str, ...button) {
  <button type="button" class="ghost icon remove" aria-label={label} ...>
    <Icon name={icons.x}/>
  </button>
}
