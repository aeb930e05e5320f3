// The dialog that ends a class.
import ../art/class_photo { ClassPhoto }
import ../rules/game { Game }
import ./letters { Letters }
import ./notice { Notice }
import ./stars { Star }

pub view Report(game: Game, on.next, on.again, on.close) {
  live swaps = game.lab.swaps.size

  <Notice title="Class dismissed!" is_narrow={true} on.close={on.close()}>
    <figure>
      <ClassPhoto roll={game.lab.roll} words={game.lab.words}/>
      <figcaption>
        for seat, pupil in game.lab.roll.pupils key seat { <Letters text={pupil.name}/> }
      </figcaption>
    </figure>
    <ul class="marks">
      <li><Star is_earned={true}/>"Everyone is home"</li>
      <li>
        <Star is_earned={game.is_at_par()}/>
        if game.is_at_par() {
          "{@swaps} swaps, the fewest possible"
        } else {
          "{@swaps} swaps, but it can be done in {game.lesson.par()}"
        }
      </li>
      <li>
        <Star is_earned={not game.had_help}/>
        if game.had_help { "The machine helped" } else { "All your own work" }
      </li>
    </ul>
    <footer>
      <button on.click={on.again()}>"Play again"</button>
      <button class="primary" autofocus on.click={on.next()}>"Next class"</button>
    </footer>
  </Notice>
}
