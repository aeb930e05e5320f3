// The machine's cabinet, with its screen, its counters and its buttons.
import icons { Icon }
import ../art/apparatus { Apparatus }
import ../art/vowel { Expression }
import ../readout { readout }
import ../rules/game { Game, Move }

// The gold button offers whatever is most useful. It stays one button, so it keeps the focus.
table Help | label: Str | icon: icons.Drawing | move: Move? {
  hint     | "Hint"     | icons.lightbulb     | :hint
  rescue   | "Rescue"   | icons.life_buoy     | :rescue
  next     | "Next"     | icons.arrow_right   | none
}

pub view Machine(game: Game, tip: Str, offers_rescue: Bool, on.move: Move, on.next) {
  live is_alarmed = game.is_stuck() or game.news.is_bad()
  live help: Help = if game.lab.is_solved() {
    :next
  } else if offers_rescue {
    :rescue
  } else {
    :hint
  }

  live jars = in_jars(game)

  fn press_help(event: PointerEvent) {
    // By the second half of a double click, the button may have turned into something else.
    if event.click_count > 1 { return }
    if @help.move is some(move) { on.move(move) } else { on.next() }
  }

  <section class="machine" aria-label="The machine">
    <div class="top"><Apparatus left={@jars.0} right={@jars.1}/></div>
    <div class="cabinet" tabindex="-1">
      <p id="screen" class="screen" class.alarm={@is_alarmed} role="status">{readout(game, tip)}</p>
      <Counters game={game}/>
      <div class="buttons">
        <button disabled={not game.can_undo()} on.click={on.move(:undo)}>
          <Icon name={icons.undo_2}/>"Undo"
        </button>
        <button disabled={not game.can_redo()} on.click={on.move(:redo)}>
          <Icon name={icons.redo_2}/>"Redo"
        </button>
        <button disabled={game.lab.swaps.is_empty()} on.click={on.move(:start_again)}>
          <Icon name={icons.rotate_ccw}/>"Restart"
        </button>
        <button class="help" on.click={press_help(event)}>
          <Icon name={@help.icon}/>{@help.label}
        </button>
      </div>
    </div>
  </section>
}

view Counters(game: Game) {
  live lab = game.lab

  <dl class="counters">
    <div><dt>"Home"</dt><dd>"{@lab.count_home()}/{@lab.words.size}"</dd></div>
    <div><dt>"Swaps"</dt><dd>"{@lab.swaps.size}"</dd></div>
    <div><dt>"Par"</dt><dd>"{game.lesson.par()}"</dd></div>
  </dl>
}

// The jars hold the vowels of whoever is picked, or else of the pair that has just swapped.
fn in_jars(game: Game) -> (Expression?, Expression?) {
  if game.picked is some(seat) { return (Expression.of(game.lab.words[seat]), none) }
  :swapped(pair) = game.news else return (none, none)
  (first, second) = game.lab.words_of(pair)
  (Expression.of(first), Expression.of(second))
}
