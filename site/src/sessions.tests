// A player wanders at random among the maker, My classes and the browser's history. After each
// step, nothing of theirs may have gone unless they asked for that.
import json
import random { Rng }
import test_tabs { BrowserTab, css, open_tab }
import ./rules/samples { designed }
import ./rules/shelf { Shelf }
import ./steps/classes { link_to }
import ./steps/in_class { close_report }
import ./steps/in_maker { ask, enter, fill, let_toasts_go }
import ./steps/in_timetable { delete_kept, edit_kept, go_to_maker, open_class_1, open_kept }

with test_tabs

// Every class is CAT HOT / COT HAT, and goes by its teacher. There are few, so that they often
// meet.
const teachers: List<Text> = ["TAP", "BAG", "MASS"]

type Step =
  | make
  | rewrite
  | retitle
  | clear
  | play
  | finish
  | keep
  | open
  | amend
  | delete
  | leave
  | back
  | forward
  | reload
  | keep_elsewhere
  | delete_elsewhere

// Some sessions go without these, so that an edit lasts, and often matches another kept class.
const distractions: List<Step> = [
  :make, :retitle, :clear, :finish, :delete, :reload, :delete_elsewhere,
]

// Any step may follow any other, but most often it's one that goes on from it.
table likely_after(step: Step) -> List<Step> {
  :make or :amend or :clear            => [:rewrite]
  :rewrite or :retitle                 => [:keep, :play, :play, :open, :open, :back]
  :play                                => [:finish, :finish, :keep, :open, :back]
  :finish                              => [:back, :back, :keep, :keep_elsewhere, :delete]
  :open or :forward or :keep_elsewhere => [:keep]
  :delete or :delete_elsewhere         => [:rewrite, :keep]
  :keep                                => [:amend, :amend, :make, :delete_elsewhere]
  :leave or :reload                    => [:back]
  :back                                => [:keep, :back]
}

fn draw_after(step: Step, left_out: [Step], edit rng: Rng) -> Step {
  choices: List<Step> = if rng.chance(0.7) { likely_after(step) } else { Step.all }
  drawn = choices.filter(choice => not left_out.has(choice))
  drawn[rng.below(drawn.size)]
}

// A page in the tab's history.
data Visit {
  // The number of the edit whose Play opened it.
  trial_of: Int? = none,
  was_make_a_class: Bool = false,
}

data Session {
  tab: BrowserTab,
  other_tab: BrowserTab,
  history: List<Visit> = [Visit {}],
  at: Int = 0,
  edits_begun: Int = 0,
  // The class that the latest edit stands to replace.
  edited: Text? = none,
  // The title and the teacher that were typed under "Make a class", until they're kept or cleared.
  unkept: (Text, Text)? = none,
  // Each class's best stars in this tab, since the page was loaded or they were deleted.
  best: Map<Text, Int> = Map(),
}

fn Session.heading(self) -> Text { @tab.texts(css(".bar h2")).join(" ") }

fn Session.is_in_form(self) -> Bool { @tab.count(css(".maker")) == 1 }

fn Session.shelf(self) -> Shelf {
  json.decode<Shelf>(@tab.stored(:local, "my-classes") else return Shelf())
}

fn Session.kept(self) -> List<Text> { @shelf().classes.map((design, _) => design.teachers[0]) }

fn Session.stars(self) -> Map<Text, Int> {
  Map.of(
    @shelf().classes.entry_list(),
    (MapEntry { key: design, value: kept }) => (design.teachers[0], Int(kept.stars)),
  )
}

// The class that's in the form or the classroom.
fn Session.on_show(self) -> Text {
  if @is_in_form() { return @tab.value("Teacher 1") }
  @tab.texts(css(".word"))[2]
}

fn Session.title(self) -> Text {
  if @is_in_form() { @tab.value("Title") } else { @heading().replace("Home-made class", "") }
}

// Does something that may open a new page.
fn Session.go(edit self, open: fn(), trial_of: Int? = none) {
  address = @tab.address()
  open()
  if @tab.address() == address { return }
  @at += 1
  @history.truncate(@at)
  @history.push(Visit { trial_of })
}

// Checks the class if it's in the form, and says whether it can be kept.
fn Session.can_keep(self) -> Bool {
  if not @is_in_form() { return @tab.is_visible("Keep") }
  ask(@tab).starts_with("There's a way home.")
}

fn Session.keep(edit self) {
  (before, class) = (@kept(), @on_show())
  is_in_edit = @heading() == "Edit a class"
  is_in_trial = @history[@at].trial_of == @edits_begun
  if @unkept == (@title(), class) { @unkept = none }
  due = max(@stars().get(class) else 0, @best.get(class) else 0)
  @tab.click("Keep")
  expect @stars().get(class) == due

  gone = before.filter(other => not @kept().has(other))
  replaced = before.filter(other => @edited == other and other != class)
  expect gone == (if is_in_edit { replaced } else { [] }) or (is_in_trial and gone == replaced)
  if is_in_edit or (is_in_trial and gone == replaced) { @edited = class }
  for other in gone { @best[other] = 0 }
}

fn Session.finish(edit self, takes_hint: Bool) {
  if @tab.is_enabled("Restart") { @tab.click("Restart") }
  if takes_hint { @tab.click("Hint") }
  for seat in [0, 2, 1, 2] { @tab.click(css("#seat-{seat}")) }
  close_report(@tab)
  class = @on_show()
  @best[class] = max(@best.get(class) else 0, if takes_hint { 2 } else { 3 })
}

fn Session.delete(edit self, number: Int, is_elsewhere: Bool) {
  (tab, before) = (if is_elsewhere { @other_tab } else { @tab }, @kept())
  class = before[number]

  // Another tab can delete only the stars that My classes has.
  if not is_elsewhere or @stars()[class] >= (@best.get(class) else 0) { @best[class] = 0 }
  delete_kept(tab, number + 1)
  expect @kept() == before.filter(other => other != class)
}

fn Session.take_step(edit self, step: Step, edit rng: Rng) {
  (tab, before, stars) = (@tab, @kept(), @stars())
  teacher = teachers[rng.below(teachers.size)]
  match step {
    :make => @go(() => go_to_maker(tab))
    :rewrite => if @is_in_form() {
      if tab.value("Pupil 1") == "" { fill(tab, "CAT HOT", "COT HAT", teacher) }
      enter(tab, "Teacher 1", teacher)
    }
    :retitle => if @is_in_form() {
      tab.type("Title", if @title() == "" { "Pets" } else { "" })
    }
    :clear => if @is_in_form() {
      if @heading() == "Make a class" { @unkept = none }
      tab.click("Clear the form")
    }
    :play => if @is_in_form() and @can_keep() {
      trial_of: Int? = if @heading() == "Edit a class" { @edits_begun } else { none }
      @go(() => tab.click("Play"), trial_of: trial_of)
    }
    :finish => if not @is_in_form() and @can_keep() { @finish(takes_hint: rng.chance(0.5)) }
    :keep => if @can_keep() { @keep() }
    // The kept class that matches the form is the one that could be mistaken for it.
    :open => if not before.is_empty() {
      matching = if @is_in_form() { before.find(@on_show()) } else { none }
      number = matching else rng.below(before.size)
      @go(() => open_kept(tab, number + 1))
    }
    :amend => if not before.is_empty() {
      number = rng.below(before.size)
      @go(() => edit_kept(tab, number + 1))
      @edits_begun += 1
      @edited = before[number]
    }
    :delete | :delete_elsewhere => if not before.is_empty() {
      @delete(rng.below(before.size), is_elsewhere: step == :delete_elsewhere)
    }
    :leave => @go(() => open_class_1(tab))
    :back => if @at > 0 {
      tab.back()
      @at -= 1
    }
    :forward => if @at + 1 < @history.size {
      tab.forward()
      @at += 1
    }
    :reload => {
      tab.reload()
      @edited = none
      @unkept = none
      @best.clear()
    }
    :keep_elsewhere => {
      @other_tab.visit(link_to(designed("CAT HOT", "COT HAT", teacher, 1)))
      @other_tab.click("Keep")
      expect @kept() == if before.has(teacher) { before } else { before + [teacher] }
    }
  }

  let_toasts_go()

  // A page that comes back shorter holds its old scroll until the wheel is turned.
  if step is :back | :forward | :reload { tab.scroll_by(css("main"), 0.0, -1000.0) }
  if step is not :keep | :delete | :keep_elsewhere | :delete_elsewhere { expect @kept() == before }
  expect @stars().all((class, now) => now >= (stars.get(class) else 0))
  @watch_new_class(step)
}

fn Session.watch_new_class(edit self, step: Step) {
  if step == :make or @history[@at].was_make_a_class { expect @heading() == "Make a class" }
  if @heading() != "Make a class" { return }
  @history[@at].was_make_a_class = true
  if step is :rewrite | :retitle { @unkept = (@title(), @on_show()) }

  // An empty form has nothing to lose, so an edit whose class is deleted may take it over.
  if @unkept == ("", "") { @unkept = none }
  if @unkept is some(unkept) { expect (@title(), @on_show()) == unkept }
}

// Opening tabs is slow, so this draws a few long sessions and not many short ones.
test "no class or star is lost, whether it's kept or not yet" {
  set_time_limit(400s)
  seed = each(0..6)
  left_out: [Step] = if seed < 4 { [] } else { distractions }
  var rng = random.new(u32(seed))
  var session = Session { tab: open_tab("/?make"), other_tab: open_tab("/") }
  session.tab.click("Mute")
  var step = Step.make
  for _ in 0..150 {
    step = draw_after(step, left_out, edit rng)
    session.take_step(step, edit rng)
  }
}
