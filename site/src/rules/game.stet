// One attempt at a class: picking pairs, taking swaps back and asking for help.
import ./lab { Lab, Pair, Refusal, replays_as_far_as }
import ./lesson { Lesson }
import ./roll { Seat }
import ./search
import ./spelling { Word }

// What happened last, for the machine to report.
pub type News =
  | started
  | picked
  | swapped(Pair)
  | refused(Pair, Refusal)
  | went_back(swaps: Int)
  | crossed_out(words: (Word, Word))
  | not_crossed_out(Snag)
  | hinted
  | no_way_home
  | too_tangled

// Hint has just been asked, and had no swap to give.
pub fn News.is_hint_in_vain(self) -> Bool { self is :no_way_home | :too_tangled }

pub fn News.is_bad(self) -> Bool {
  self is :refused(_, _) | :not_crossed_out(_) or @is_hint_in_vain()
}

// Why the other swaps couldn't have been made without the one that was to be crossed out.
pub type Snag = needed_by(later: Pair, Refusal) | home_too_soon

pub data Entry { key pair: Pair, before: (Word, Word), after: (Word, Word) }

pub type Game {
  pub readonly lesson: Lesson,
  pub readonly lab: Lab,
  // The body that is waiting for a partner.
  pub readonly picked: Seat? = none,
  pub readonly news: News = :started,
  // The next swap on a shortest way home, if the player has asked for it.
  pub readonly hint: Pair? = none,
  pub readonly had_help: Bool = false,
  // The lab after each number of swaps, from none to as many as Redo can reach.
  timeline: List<Lab>,
}
  // However the clock is turned, it's still the lesson's class.
  claim identical(@lab.roll, @lesson.roll())
  claim @lab.swaps.size < @timeline.size and identical(@timeline[@lab.swaps.size], @lab)
  // Each lab on the timeline is what the machine makes of the first so many swaps.
  claim every count, lab in @timeline {
    identical(lab.roll, @lab.roll)
      and lab.swaps.size == count
      and line_of(@timeline).starts_with(lab.swaps)
  }
  claim every lab in @timeline { identical(@lesson.start().replayed(lab.swaps), some(lab)) }
  claim if @picked is some(seat) { seat < @lab.words.size }
  claim every method { identical(@lesson, old @lesson) }
  // A hint never goes stale: for as long as it's on show, it's the start of a way home.
  claim if @hint is some(pair) {
    any route: List<Pair> { route.first() == pair and @lab.is_led_home_by(route) }
  }
  claim @hint is none or shows_way_home(@lab)
  claim not @news.is_hint_in_vain() or not (@lab.is_solved() or shows_way_home(@lab))
  // The search's advice is never on show for free, and nothing but finishing wipes out the debt.
  claim @had_help or (@hint is none and @news is not :hinted | :no_way_home | :too_tangled)
  claim every method { @had_help or not old @had_help or old @lab.is_solved() }

// The swaps that have been made, and then those that Redo would bring back.
spec fn line_of(timeline: [Lab]) -> [Pair] {
  if timeline.last() is some(furthest) { furthest.swaps } else { [] }
}

spec fn Game.line(self) -> [Pair] { line_of(@timeline) }

pub fn Game.new(take lesson: Lesson) -> Game {
  claim identical(result.lesson, lesson) and result.line().is_empty() and not result.had_help

  start = lesson.start()
  Game { lesson, lab: start, timeline: [start] }
}

// Goes on with a saved attempt. That may be from an older page, so the machine checks each swap.
pub fn Game.resume(lesson: Lesson, swaps: [Pair], had_help: Bool) -> Game {
  claim identical(result.lesson, lesson) and result.line() == result.lab.swaps
  claim identical(result.lab, lesson.start().replayed(swaps) else lesson.start())
  claim result.had_help == had_help

  is_legal = lesson.start().after(swaps) is not none
  Game.replay(lesson, if is_legal { swaps } else { [] }, had_help)
}

// Makes these swaps from the accident. It stops at any that's refused, and then that's the news.
fn Game.replay(lesson: Lesson, swaps: [Pair], had_help: Bool) -> Game {
  proved require every pair in swaps { pair.second < lesson.roll().size() }
  claim identical(result.lesson, lesson) and result.had_help == had_help
  claim swaps.starts_with(result.lab.swaps) and result.line() == result.lab.swaps
  claim result.picked is none and result.hint is none
  claim if result.news is :refused(_, _) {
    lesson.start().replayed(swaps) is none
  } else {
    result.lab.swaps == swaps
  }

  var game = Game(lesson)
  game.had_help = had_help
  for at, pair in swaps {
    invariant identical(game.lesson, lesson) and game.had_help == had_help
    invariant game.lab.swaps == swaps[..at] and game.line() == game.lab.swaps
    invariant game.picked is none and game.hint is none
    invariant game.news is not :refused(_, _)

    game.offer(pair)
    if game.news is :refused(_, _) {
      prove lesson.start().replayed(swaps[..at + 1]) is none
      prove lesson.start().replayed(swaps) is none by {
        if lesson.start().replayed(swaps) is not none {
          replays_as_far_as(lesson.start(), swaps, at + 1)
        }
      }

      return game
    }
  }

  game
}

// Everything that a player can do.
pub type Move = pick(Seat) | put_back | undo | redo | cross_out(Pair) | start_again | hint | rescue

pub fn Game.play(edit self, move: Move) {
  spec was = old self
  spec made = was.lab.swaps.size

  // A finished game stays finished, until it's started afresh.
  claim if was.lab.is_solved() {
    if move == :start_again { @line().is_empty() } else { identical(@lab, was.lab) }
  }

  // Only a second pick makes a new swap. That ends what could be redone, and so does crossing out.
  claim if not was.lab.is_solved() {
    match move {
      :pick(seat) => if was.pair_taken(seat) is some(pair) {
        @lab.swaps == was.lab.swaps + [pair] and @line() == @lab.swaps
      } else {
        @is_at(made, was) and (was.picked is not none or @picked == seat)
      }
      :put_back | :hint => @is_at(made, was)
      :undo => @is_at(max(made - 1, 0), was)
      :redo => @is_at(min(made + 1, was.line().size), was)
      :cross_out(pair) => @follows_crossing_out(pair, was)
      :start_again => @is_at(0, was)
      :rescue => @lab.swaps.size <= made and @is_at(@lab.swaps.size, was)
    }
  }

  // Whether or not it's refused, crossing out never costs the player another swap, or leaves them
  // with an attempt that a reload would throw away.
  claim if move is :cross_out(pair) {
    every other in was.lab.swaps { other == pair or @lab.swaps.has(other) }
      and identical(Game.resume(@lesson, @lab.swaps, @had_help).lab, @lab)
  }

  // Nobody is swapped who wasn't chosen for it: only the player picks, and a pick ends when it's
  // put back or the position changes.
  claim if @picked is some(seat) {
    (move == :pick(seat) or was.picked == seat)
      and move != :put_back
      and @lab.swaps == was.lab.swaps
  }

  // A Rescue never leaves the player at a dead end.
  claim move != :rescue or @lab.has_way_home()

  // Nor does it take back a swap after which Hint would have shown a way home.
  claim if move == :rescue { @is_past_all_help(was) }

  // A Hint gives a swap just when the search finds a way home.
  claim if move == :hint and not was.lab.is_solved() { (@hint is not none) == shows_way_home(@lab) }

  // The machine says that Hint has no swap to give only if it's asked, and only in that position.
  spec is_asked_in_vain = move == :hint and not was.lab.is_solved() and not shows_way_home(was.lab)
  claim if is_asked_in_vain {
    @news.is_hint_in_vain()
  } else {
    not @news.is_hint_in_vain() or (was.news.is_hint_in_vain() and identical(@lab, was.lab))
  }

  // Help is a Hint, or a Rescue that goes back. Every other move is free.
  claim @had_help
    == if was.lab.is_solved() {
      was.had_help and move != :start_again
    } else {
      was.had_help or move == :hint or (move == :rescue and @lab.swaps.size < made)
    }

  match move {
    :pick(seat) => @pick(seat)
    :put_back => @put_back()
    :undo => @go_back(1)
    :redo => @redo()
    :cross_out(pair) => @cross_out(pair)
    :start_again => if @lab.is_solved() { self = Game(@lesson) } else { @go_back(@lab.swaps.size) }
    :hint => @ask_for_hint()
    :rescue => @rescue()
  }
}

// Only the clock has moved since `was`, to where this many of its swaps had been made.
spec fn Game.is_at(self, count: Int, was: Game) -> Bool {
  @line() == was.line() and 0 <= count <= was.line().size and @lab.swaps == was.line()[..count]
}

// What Hint has to go on: the search finds a route from here, within its limit.
pub spec fn shows_way_home(lab: Lab) -> Bool { search.shortest_way_home(lab) returns some(_) }

// Hint is no use after any of the swaps that have been taken back since `was`.
spec fn Game.is_past_all_help(self, was: Game) -> Bool {
  every count in @lab.swaps.size + 1..=was.lab.swaps.size {
    not shows_way_home(was.timeline[count])
  }
}

// The pair that the machine would take, if this seat were picked now.
spec fn Game.pair_taken(self, seat: Seat) -> Pair? {
  pair = try Pair.between(try @picked, seat)
  if pair.second < @lab.words.size and @lab.allows(pair) { pair } else { none }
}

spec fn Game.swaps_without(self, pair: Pair) -> [Pair] { @lab.swaps.filter(other => other != pair) }

// The swap is on the tape, and a player could have made just the others: the machine takes each in
// turn, and the class isn't over before the last.
spec fn Game.can_cross_out(self, pair: Pair) -> Bool {
  others = @swaps_without(pair)
  not @lab.is_solved()
    and @lab.swaps.has(pair)
    and @lesson.start().replayed(others) is not none
    and every count in 0..others.size { not @lesson.start().is_led_home_by(others[..count]) }
}

// Just that swap has gone since `was`, or else nothing has changed but the news.
spec fn Game.follows_crossing_out(self, pair: Pair, was: Game) -> Bool {
  if not was.can_cross_out(pair) { return identical(self, Game { ..was, news: @news }) }
  @lab.swaps == was.swaps_without(pair)
    and @line() == @lab.swaps
    and @picked is none
    and @hint is none
    and @had_help == was.had_help
}

// Picks a body, puts it back if it was picked already, or offers the machine a pair.
fn Game.pick(edit self, seat: Seat) {
  require seat < @lab.words.size

  if @lab.is_solved() { return }
  @news = :picked
  first = @picked else {
    @picked = seat
    return
  }

  pair = Pair.between(first, seat) else return @put_back()
  @offer(pair)

  // Someone who goes from one pupil to another has most likely changed their mind.
  if @news is :refused(_, :both_pupils) { @picked = seat }
}

fn Game.put_back(edit self) {
  if @picked is none { return }
  @picked = none
  @news = :picked
}

fn Game.offer(edit self, pair: Pair) {
  var next = @lab
  next.swap(pair) catch refusal {
    @news = :refused(pair, refusal)
    return
  }

  count = next.swaps.size
  @timeline.truncate(count)
  @timeline.push(next)
  @arrive(count, :swapped(pair))
}

// Moves to the lab after this many swaps, where whatever was picked or hinted is out of date.
fn Game.arrive(edit self, count: Size, news: News) {
  proved require news is :swapped(_) | :went_back(_)

  @lab = @timeline[count]
  @picked = none
  @hint = none
  @news = news
}

pub fn Game.can_undo(self) -> Bool { not @lab.swaps.is_empty() and not @lab.is_solved() }

pub fn Game.can_redo(self) -> Bool {
  @lab.swaps.size + 1 < @timeline.size and not @lab.is_solved()
}

// Going back unmakes a swap altogether, so the machine has never handled that pair.
fn Game.go_back(edit self, swaps: Size) {
  if not @can_undo() { return }
  steps = min(swaps, @lab.swaps.size)
  @arrive(@lab.swaps.size - steps, :went_back(steps))
}

fn Game.redo(edit self) {
  if not @can_redo() { return }
  made = @lab.swaps.size
  @arrive(made + 1, :swapped(@timeline[made + 1].swaps[made]))
}

// Plays the other swaps again from the accident, since they may now make different words.
fn Game.cross_out(edit self, pair: Pair) {
  claim @follows_crossing_out(pair, old self)

  if @lab.is_solved() { return }
  place = @lab.swaps.find(pair) else return
  others = @lab.swaps.filter(other => other != pair)
  var game = Game.replay(@lesson, others, @had_help)
  if game.timeline.any(lab => lab.is_solved() and lab.swaps.size < others.size) {
    @news = :not_crossed_out(:home_too_soon)
  } else if game.news is :refused(later, refusal) {
    @news = :not_crossed_out(:needed_by(later, refusal))
  } else {
    game.news = :crossed_out(@timeline[place].words_of(pair))
    self = game
  }
}

fn Game.ask_for_hint(edit self) {
  if @lab.is_solved() { return }
  @had_help = true
  @picked = none
  route = search.shortest_way_home(@lab) catch _ {
    @news = :too_tangled
    return
  }

  @hint = route?.first()
  @news = if @hint is none { :no_way_home } else { :hinted }
}

// Goes back to the last position where Hint would find a way home. The start always has one. Each
// is asked about just as Hint would, since one that's too tangled may come before one that isn't.
fn Game.rescue(edit self) {
  claim @lab.has_way_home() and @is_past_all_help(old self)

  // There's a way home from the start and from the finish, where the search isn't asked.
  prove @timeline[0].is_led_home_by(@lesson.finished.swaps)
  prove if @lab.is_solved() { @lab.is_led_home_by([]) }

  if not @can_undo() { return }
  var swaps_left: Size = @lab.swaps.size
  while swaps_left > 0 {
    invariant swaps_left <= @lab.swaps.size

    // Hint would be no use in any of the positions that have been passed.
    invariant every count in swaps_left + 1..=@lab.swaps.size {
      not shows_way_home(@timeline[count])
    }

    route = search.shortest_way_home(@timeline[swaps_left]) catch _ { none }
    if route is not none { break }
    swaps_left -= 1
  }

  if swaps_left == @lab.swaps.size { return }
  @had_help = true
  @go_back(@lab.swaps.size - swaps_left)
}

// Somebody who isn't home, and has used up everyone that they could have swapped with.
pub fn Game.stranded(self) -> Seat? {
  open = @lab.pairs().filter(pair => not @lab.swaps.has(pair) and @lab.has_goggles_for(pair))
  for seat in 0..@lab.words.size {
    if not @lab.is_home(seat) and not open.any(pair => pair.has(seat)) { return seat }
  }

  none
}

// The game is plainly lost. A dead end that takes thought to see is left for a hint to point out.
pub fn Game.is_stuck(self) -> Bool {
  not @lab.is_solved()
    and (@stranded() is not none or @lab.pairs().all(pair => @lab.after([pair]) is none))
}

// Each swap so far, with the pair's words before it and after it.
pub fn Game.log(self) -> List<Entry> {
  List.filled_by(@lab.swaps.size, at => {
    pair = @lab.swaps[at]
    Entry { pair, before: @timeline[at].words_of(pair), after: @timeline[at + 1].words_of(pair) }
  })
}

pub fn Game.is_at_par(self) -> Bool {
  claim result == (@lab.swaps.size <= @lesson.finished.swaps.size)

  @lab.swaps.size <= @lesson.par()
}

// One for getting everyone home, one for the fewest swaps, and one for doing it without help.
pub type Stars = Int where 0 <= it <= 3

pub fn Game.stars(self) -> Stars {
  spec is_over_par = @lab.swaps.size > @lesson.finished.swaps.size
  claim (result == 0) == (@lab.words != @lab.roll.names())
  claim result == 0
    or result == 3 - (if is_over_par { 1 } else { 0 }) - (if @had_help { 1 } else { 0 })

  if not @lab.is_solved() { return 0 }
  [true, @is_at_par(), not @had_help].count(is_earned => is_earned)
}
