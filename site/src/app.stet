import ./rules/game { Game }
import ./rules/term
import ./views/board { Board }

view Page() {
  var game = Game(term.periods[0].lesson)

  <main class="light"><Board game={@game} on.pick={@game.pick(value)}/></main>
}
