// The paper tape on which the machine prints every pair that it has handled.
import ../rules/game { Game }
import ../rules/spelling { Word }
import ./letters { Letters }

pub view Tape(game: Game) {
  <section class="tape" aria-labelledby="tape">
    <h3 id="tape">"Pairs handled"</h3>
    <p>"The accident: every pair of pupils"</p>
    <ol>
      for number, entry in game.log() key number {
        <li><Both words={entry.before}/>" → "<Both words={entry.after}/></li>
      }
    </ol>
  </section>
}

view Both(words: (Word, Word)) {
  <span><Letters text={words.0}/>" "<Letters text={words.1}/></span>
}
