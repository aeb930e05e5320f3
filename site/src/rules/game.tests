import ./samples { bell_and_pat, pair, thicket, timetabled }
import ./spelling { vowels_of }
import ./survey { Survey }
import ./term

fn game_with(teachers: [Word], goggles: Size) -> Game {
  Game(Lesson.of(bell_and_pat(teachers, goggles)) else panic("there's no way home"))
}

fn Game.pick_all(edit self, seats: [Seat]) {
  for seat in seats { @pick(seat) }
}

test "two picks make a swap, and picking one body twice puts it back" {
  var game = game_with(["TEN"], 1)
  game.pick_all([0, 0])
  expect game.picked is none and game.lab.swaps.is_empty()
  game.pick_all([2, 0])
  expect game.lab.words == ["BELL", "PET", "TAN"]
  expect game.picked is none and game.news == :swapped(pair(0, 2))
}

test "a refusal keeps the first pick, unless both were pupils" {
  var game = game_with(["TEN", "CUP"], 2)
  game.pick_all([0, 1])
  expect game.picked == 1 and game.news == :refused(pair(0, 1), :both_pupils)
  game.pick(3)
  expect game.picked == 1 and game.news == :refused(pair(1, 3), :unlisted("CEP"))
}

test "going back frees the pair and the goggles, and can be redone until the next swap" {
  var game = game_with(["TIN", "BOG"], 2)
  game.pick_all([0, 2, 1, 3])
  game.go_back(5)
  expect game.lab == game.lesson.start() and game.news == :went_back(2)
  game.redo()
  expect game.lab.swaps == [pair(0, 2)] and game.can_redo()
  game.pick_all([2, 3])
  expect not game.can_redo()
}

test "a finished game stays finished" {
  var game = game_with(["TEN"], 1)
  game.pick_all([0, 2, 1, 2])
  finished = game
  game.pick(0)
  game.go_back(1)
  game.cross_out(pair(1, 2))
  game.ask_for_hint()
  game.rescue()
  expect game == finished and game.stars() == 3
}

test "a hint costs a star, and so does a longer way home" {
  var game = game_with(["TEN", "BAG"], 2)
  game.pick_all([0, 2, 1, 3])
  expect game.stars() == 0
  var helped = copy game
  helped.ask_for_hint()
  expect helped.hint == pair(2, 3)
  helped.pick_all([2, 3])
  game.pick_all([2, 3])
  expect game.stars() == 2 and helped.stars() == 1
}

test "a hint costs just one star at par, even if it's undone and asked for again" {
  var game = game_with(["TEN"], 1)
  for move in [Move.hint, :pick(0), :pick(2), :undo, :hint, :redo, :pick(1), :pick(2)] {
    game.play(move)
  }

  expect game.stars() == 2
}

test "a rescue goes back to the last position with a way home" {
  var game = game_with(["TIN", "BOG"], 2)

  // BALL uses up both teachers, and is left as BOLL.
  game.pick_all([0, 2, 0, 3])
  expect game.stranded() == 0 and game.is_stuck()
  game.rescue()
  expect game.lab.swaps == [pair(0, 2)] and game.had_help and not game.is_stuck()
}

test "a teacher who can't be given goggles is no use to anyone" {
  var game = game_with(["TEN", "BOG"], 1)
  game.pick_all([0, 3])
  expect game.stranded() == 0
}

test "saved swaps are resumed only if the machine would take them, but help counts anyway" {
  lesson = game_with(["TEN"], 1).lesson
  resumed = Game.resume(lesson, [pair(0, 2)], true)
  expect resumed.lab.words == ["BELL", "PET", "TAN"] and resumed.had_help and resumed.can_undo()
  expect Game.resume(lesson, [pair(0, 2), pair(0, 2)], true)
    == Game { ..Game(lesson), had_help: true }
  expect Game.resume(lesson, [pair(0, 9)], false) == Game(lesson)
}

test "a save that was edited to go on past the finish stays finished once it's undone" {
  lesson = game_with(["TEN", "BAG"], 2).lesson
  var game = Game.resume(lesson, [pair(0, 2), pair(1, 2), pair(0, 3)], false)
  expect game.lab.words == ["BALL", "PAT", "TEN", "BEG"]
  game.play(:undo)
  expect game.lab.is_solved() and not game.can_redo()
}

test "crossing out frees the pair and the goggles, and the other swaps make new words" {
  var game = game_with(["TIN", "BOG"], 2)
  game.pick_all([0, 2, 0, 3])
  game.play(:cross_out(pair(0, 2)))
  expect game.lab.words == ["BOLL", "PET", "TIN", "BAG"] and game.lab.drafted == [3]
  expect game.news == :crossed_out(("BALL", "TIN")) and not game.can_redo()
  game.pick_all([0, 2])
  expect game.lab.swaps == [pair(0, 3), pair(0, 2)]
}

test "a swap that isn't on the tape can't be crossed out, even if Redo could bring it back" {
  var game = game_with(["TIN", "BOG"], 2)
  game.pick_all([0, 2, 0, 3])
  game.play(:undo)
  before = game
  game.play(:cross_out(each(pair(0, 3), pair(0, 1), pair(0, 9))))
  expect game == before
}

test "a swap that a later one needs isn't crossed out, and the pick, the hint and Redo stay" {
  var game = game_with(["BAG", "CUP", "TEN"], 3)
  game.pick_all([1, 2, 1, 3, 0, 2])
  for move in [Move.undo, :hint, :pick(0)] { game.play(move) }
  before = game
  expect before.lab.swaps.size == 2 and before.hint is not none and before.can_redo()

  // PET has to be rid of its E before it meets CUP.
  game.play(:cross_out(pair(1, 2)))
  expect game == Game { ..before, news: :not_crossed_out(:needed_by(pair(1, 3), :unlisted("CEP"))) }
}

test "a swap isn't crossed out if a later one would then change nothing" {
  var game = game_with(["TEN", "BIG"], 2)
  game.pick_all([1, 3, 1, 2])
  before = game
  game.play(:cross_out(pair(1, 3)))
  expect game == Game { ..before, news: :not_crossed_out(:needed_by(pair(1, 2), :same_vowels)) }
}

test "a swap isn't crossed out if the others would go on past the finish" {
  var game = game_with(["TEN", "BIG", "HOT"], 3)
  game.pick_all([3, 4, 0, 2, 1, 2, 0, 3])
  before = game
  game.play(:cross_out(pair(3, 4)))
  expect game == Game { ..before, news: :not_crossed_out(:home_too_soon) }

  for unwanted in [pair(0, 3), pair(3, 4)] { game.play(:cross_out(unwanted)) }
  expect game.stars() == 3
}

test "any swap in any position can be crossed out just when the others can be played by hand" {
  set_time_limit(120s)
  lesson = timetabled(each(1..=term.class_count))
  for lab in Survey(lesson.start()).labs.filter(lab => not lab.is_solved()) {
    game = Game.resume(lesson, lab.swaps, false)
    for at, unwanted in lab.swaps {
      others = lab.swaps[..at] + lab.swaps[at + 1..]
      var crossed = copy game, by_hand = Game(lesson)
      crossed.play(:cross_out(unwanted))
      for other in others { by_hand.pick_all([other.first, other.second]) }

      is_playable = by_hand.lab.swaps == others
      expect (crossed.news is :crossed_out(_)) == is_playable
      expect crossed == Game { ..(if is_playable { by_hand } else { game }), news: crossed.news }
    }
  }
}

type Step = swap(u8, u8) | undo | redo | hint

test "whatever the player does, no vowel is lost, and help leads home" (
  class: u8,
  steps: List<Step>,
) {
  set_time_limit(120s)
  var game = Game(timetabled(1 + Int(class) % 7))
  names = game.lab.roll.names()
  for step in steps[..min(steps.size, 20)] {
    match step {
      :swap(a, b) => game.pick_all([Int(a) % names.size, Int(b) % names.size])
      :undo => game.go_back(1)
      :redo => game.redo()
      :hint => game.ask_for_hint()
    }

    expect game.lab.words.map(word => vowels_of(word)).sorted()
      == names.map(name => vowels_of(name)).sorted()
    if game.is_stuck() { expect search.shortest_way_home(game.lab) is none }
  }

  game.rescue()
  while not game.lab.is_solved() {
    game.ask_for_hint()
    next = game.hint else panic("the hints ran out")
    game.pick_all([next.first, next.second])
    expect game.news == :swapped(next)
  }
}

test "Hint, Rescue and Dead end are right in every position of every class on the timetable" {
  set_time_limit(120s)
  lesson = timetabled(each(1..=term.class_count))
  survey = Survey(lesson.start())
  for lab in survey.labs.filter(lab => not lab.is_solved()) {
    game = Game.resume(lesson, lab.swaps, false)
    var hinted = copy game, rescued = copy game
    hinted.play(:hint)
    rescued.play(:rescue)

    if survey.fewest_from(lab) is some(fewest) {
      next = lab.after([hinted.hint else panic("there's a way home")]) else panic("it's refused")
      expect survey.fewest_from(next) == fewest - 1 and hinted.news == :hinted
      expect rescued == game and not game.is_stuck()
    } else {
      expect hinted.hint is none and hinted.news == :no_way_home
      expect game.is_stuck() or lab.pairs().any(pair => lab.after([pair]) is not none)

      // There's a way home from where Rescue stops, and none from one swap later.
      swaps_left = rescued.lab.swaps.size
      later = rescued.lab.after([lab.swaps[swaps_left]]) else panic("it was taken before")
      expect survey.fewest_from(rescued.lab) is not none and survey.fewest_from(later) is none
      expect rescued.news == :went_back(lab.swaps.size - swaps_left)
    }
  }
}

// The README's rules for an attempt, kept as plain lists of swaps.
data Model {
  lesson: Lesson,
  swaps: List<Pair> = [],
  undone: List<Pair> = [],
  had_help: Bool = false,
}

fn Model.lab(self) -> Lab {
  @lesson.start().after(@swaps) else panic("it only makes fair swaps")
}

fn Model.swap(edit self, pair: Pair) {
  @swaps.push(pair)
  @undone.clear()
}

fn Model.undo(edit self) {
  if @swaps.pop() is some(last) { @undone.push(last) }
}

fn Model.cross_out(edit self, unwanted: Pair) {
  var again = Model { lesson: @lesson, had_help: @had_help }
  for swap in @swaps {
    if swap == unwanted { continue }
    if again.lab().is_solved() or again.lab().after([swap]) is none { return }
    again.swap(swap)
  }

  self = again
}

fn Model.press(edit self, button: Move) {
  if @lab().is_solved() {
    if button == :start_again { self = Model { lesson: @lesson } }
    return
  }

  match button {
    :undo => @undo()
    :redo => if @undone.pop() is some(next) { @swaps.push(next) }
    :cross_out(unwanted) => @cross_out(unwanted)
    :start_again => while not @swaps.is_empty() { @undo() }
    :hint => @had_help = true
    :rescue => while search.shortest_way_home(@lab()) is none {
      @undo()
      @had_help = true
    }
    else => {}
  }
}

// A stray swap is any that the machine takes, and a wise one is on a shortest way home.
type Turn = stray(u8) | wise | undo | redo | cross_out(u8) | start_again | hint | rescue | reload
type Turns = List<Turn> where it.size <= 30

test "a game agrees with a plain list of swaps" (class: u8, turns: Turns) {
  set_time_limit(120s)
  lesson = timetabled(1 + Int(class) % 7)
  var game = Game(lesson), model = Model { lesson }
  for turn in turns {
    lab = model.lab()
    if turn is :stray(_) | :wise and lab.is_solved() { continue }
    match turn {
      :stray(choice) => {
        fair = lab.pairs().filter(pair => lab.after([pair]) is not none)
        if not fair.is_empty() {
          swap_in_both(edit game, edit model, fair[Int(choice) % fair.size])
        }
      }
      :wise => if search.shortest_way_home(lab) is some(route) {
        swap_in_both(edit game, edit model, route[0])
      }
      :undo => press_in_both(edit game, edit model, :undo)
      :redo => press_in_both(edit game, edit model, :redo)
      :cross_out(choice) => if not lab.swaps.is_empty() {
        press_in_both(edit game, edit model, :cross_out(lab.swaps[Int(choice) % lab.swaps.size]))
      }
      :start_again => press_in_both(edit game, edit model, :start_again)
      :hint => press_in_both(edit game, edit model, :hint)
      :rescue => press_in_both(edit game, edit model, :rescue)
      :reload => {
        game = Game.resume(lesson, game.lab.swaps, game.had_help)
        model.undone.clear()
      }
    }

    expect game.lab == model.lab() and game.had_help == model.had_help
    expect game.can_undo() == (not model.swaps.is_empty() and not model.lab().is_solved())
    expect game.can_redo() == not model.undone.is_empty()
    expect game.log().size == model.swaps.size
  }
}

fn swap_in_both(edit game: Game, edit model: Model, pair: Pair) {
  game.play(:pick(pair.second))
  game.play(:pick(pair.first))
  model.swap(pair)
}

fn press_in_both(edit game: Game, edit model: Model, button: Move) {
  game.play(button)
  model.press(button)
}

test "where it's too tangled, Hint doesn't call it a dead end, and Rescue finds a way home" {
  set_time_limit(120s)
  var game = Game(Lesson.of(thicket()) else panic("it has a way home"))
  game.pick_all([3, 9, 3, 6])
  game.play(:hint)
  expect game.news == :too_tangled and game.hint is none and game.had_help
  game.play(:rescue)
  expect game.lab.swaps == [pair(3, 9)]
  game.play(:hint)
  expect game.news == :hinted
}

// It's the slowest Rescue that a hunt through hard classes found, at about 250,000 positions.
test "Rescue goes back through several tangled positions, to just where Hint works" {
  set_time_limit(120s)
  var game = Game(Lesson.of(thicket()) else panic("it has a way home"))
  game.pick_all([3, 9, 3, 6, 2, 9, 4, 9, 5, 9, 1, 9, 0, 9, 1, 6, 0, 6, 4, 6])
  game.play(:rescue)
  expect game.news == :went_back(9)
  game.play(:hint)
  expect game.news == :hinted
}
