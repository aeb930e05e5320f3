// The paper tape on which the machine prints every pair that it has handled.
import ../rules/game { Game }
import ../rules/lab { Pair }
import ../rules/spelling { Word }
import ./letters { Letters }

pub view Tape(game: Game, on.cross_out: Pair) {
  // It takes the focus when a line goes, so a key that's held down crosses out only one.
  <section class="tape" aria-labelledby="tape" tabindex="-1">
    <h3 id="tape">"Pairs handled"</h3>
    <p>"The accident: every pair of pupils"</p>
    <ol>
      for at, entry in game.log() {
        <li>
          <div class="swap"><Both words={entry.before}/>" → "<Both words={entry.after}/></div>
          if not game.lab.is_solved() {
            <button
              aria-label="Cross out swap {at + 1}, {entry.before.0} and {entry.before.1}"
              on.click={on.cross_out(entry.pair)}
            >
              "Cross out"
            </button>
          }
        </li>
      }
    </ol>
  </section>
}

view Both(words: (Word, Word)) {
  <span><Letters text={words.0}/>" "<Letters text={words.1}/></span>
}
