// One attempt at a class: picking pairs, taking swaps back and asking for help.
import extra/undo
import ./lab { Lab, Pair, Refusal }
import ./lesson { Lesson }
import ./roll { Seat }
import ./search
import ./spelling { Word }

// What happened last, for the machine to report.
pub type News =
  | started
  | picked
  | swapped(Pair)
  | refused(Pair, Refusal)
  | went_back(swaps: Int)
  | hinted
  | no_way_home

pub data Entry { before: (Word, Word), after: (Word, Word) }

pub type Game {
  pub readonly lesson: Lesson,
  pub readonly lab: Lab,
  // The body that is waiting for a partner.
  pub readonly picked: Seat? = none,
  pub readonly news: News = :started,
  // The next swap on a shortest way home, if the player has asked for it.
  pub readonly hint: Pair? = none,
  pub readonly had_help: Bool = false,
  history: undo.History<Lab> = undo.History.new(),
}

pub fn Game.new(take lesson: Lesson) -> Game { Game { lab: lesson.start(), lesson } }

// Goes on with a saved attempt. That may be from an older page, so the machine checks each swap.
pub fn Game.resume(lesson: Lesson, swaps: [Pair], had_help: Bool) -> Game {
  var game = Game(lesson)
  if game.lab.after(swaps) is none { return game }
  for pair in swaps { game.offer(pair) }
  game.had_help = had_help
  game
}

// Everything that a player can do.
pub type Move = pick(Seat) | put_back | undo | redo | start_again | hint | rescue

pub fn Game.play(edit self, move: Move) {
  match move {
    :pick(seat) => @pick(seat)
    :put_back => @put_back()
    :undo => @go_back(1)
    :redo => @redo()
    :start_again => if @lab.is_solved() { self = Game(@lesson) } else { @go_back(@lab.swaps.size) }
    :hint => @ask_for_hint()
    :rescue => @rescue()
  }
}

// Picks a body, puts it back if it was picked already, or offers the machine a pair.
fn Game.pick(edit self, seat: Seat) {
  require seat < @lab.words.size

  if @lab.is_solved() { return }
  @news = :picked
  first = @picked else {
    @picked = seat
    return
  }

  pair = Pair.between(first, seat) else return @put_back()
  @offer(pair)

  // Someone who goes from one pupil to another has most likely changed their mind.
  if @news is :refused(_, :both_pupils) { @picked = seat }
}

fn Game.put_back(edit self) {
  if @picked is none { return }
  @picked = none
  @news = :picked
}

fn Game.offer(edit self, pair: Pair) {
  before = @lab
  @lab.swap(pair) catch refusal {
    @news = :refused(pair, refusal)
    return
  }

  @history.record(before)
  @arrive(:swapped(pair))
}

// The words have changed, so whatever was picked or hinted is out of date.
fn Game.arrive(edit self, news: News) {
  @picked = none
  @hint = none
  @news = news
}

pub fn Game.can_undo(self) -> Bool { @history.can_undo() and not @lab.is_solved() }

pub fn Game.can_redo(self) -> Bool { @history.can_redo() }

// Going back unmakes a swap altogether, so the machine has never handled that pair.
fn Game.go_back(edit self, swaps: Int) {
  if not @can_undo() { return }
  steps = min(swaps, @lab.swaps.size)
  for _ in 0..steps { @history.undo(edit @lab) }
  @arrive(:went_back(steps))
}

fn Game.redo(edit self) {
  if not @history.redo(edit @lab) { return }
  @arrive(:swapped(@lab.swaps.last() else panic("every step is a swap")))
}

fn Game.ask_for_hint(edit self) {
  if @lab.is_solved() { return }
  @had_help = true
  @picked = none
  @hint = search.shortest_way_home(@lab)?.first()
  @news = if @hint is none { :no_way_home } else { :hinted }
}

// Goes back just far enough that there's a way home again. The start always has one.
fn Game.rescue(edit self) {
  var steps = 0
  while search.shortest_way_home(@lab) is none and @history.undo(edit @lab) { steps += 1 }
  if steps == 0 { return }
  @had_help = true
  @arrive(:went_back(steps))
}

// Somebody who isn't home, and has used up everyone that they could have swapped with.
pub fn Game.stranded(self) -> Seat? {
  open = @lab.pairs().filter(pair => not @lab.swaps.has(pair) and @lab.has_goggles_for(pair))
  for seat in 0..@lab.words.size {
    if not @lab.is_home(seat) and not open.any(pair => pair.has(seat)) { return seat }
  }

  none
}

// The game is plainly lost. A dead end that takes thought to see is left for a hint to point out.
pub fn Game.is_stuck(self) -> Bool {
  not @lab.is_solved()
    and (@stranded() is not none or @lab.pairs().all(pair => @lab.after([pair]) is none))
}

// Each swap so far, with the pair's words before it and after it.
pub fn Game.log(self) -> List<Entry> {
  var lab = @lesson.start(), entries = List<Entry>()
  for pair in @lab.swaps {
    before = lab.words_of(pair)
    lab.swap(pair) catch _ { panic("the machine took this pair before") }
    entries.push(Entry { before, after: lab.words_of(pair) })
  }

  entries
}

pub fn Game.is_at_par(self) -> Bool { @lab.swaps.size <= @lesson.par() }

// One for getting everyone home, one for the fewest swaps, and one for doing it without help.
pub fn Game.stars(self) -> Int {
  claim (result == 0) == (@lab.words != @lab.roll.names())

  if not @lab.is_solved() { return 0 }
  [true, @is_at_par(), not @had_help].count(is_earned => is_earned)
}
