import widgets/shortcuts
import ../art/apparatus { Spirit }
import ../art/vowel { Expression, Vowel }
import ../keys
import ./letters { Letters }
import ./notice { Notice }

pub view HowToPlay(on.close) {
  <Notice title="How to play" is_narrow={true} on.close={on.close()}>
    <p>
      "An accident in the science room has left each pupil with somebody else's vowels, and with the "
      "face that goes with them. Get everyone back to the word on their name tag, teachers too."
    </p>
    <ul class="vowels">
      for vowel in Vowel.all {
        <li>
          <svg viewBox="26 18 68 76" aria-hidden="true">
            <Spirit expression={Expression { eyes: vowel, mouth: vowel }}/>
          </svg>
          "{vowel.letter}"
        </li>
      }
    </ul>
    <ol>
      <li>
        <strong>"Pick two to swap their vowels. "</strong>
        <Letters text="BALL"/>" and "<Letters text="TEN"/>" become "<Letters text="BELL"/>" and "
        <Letters text="TAN"/>". Y is never a vowel."
      </li>
      <li>
        <strong>"Both results must be in the word list. "</strong>
        "Each card says which of the vowels in the room fit it."
      </li>
      <li>
        <strong>"No pair swaps twice. "</strong>
        "The accident caught every pair of pupils, so every swap needs a teacher."
      </li>
      <li>
        <strong>"Teachers need goggles. "</strong>
        "They put them on at their first swap and keep them on, and there may not be enough for all."
      </li>
    </ol>
    <p>
      "There's always a way home from the start. You get a star for finding one, a second for making "
      "par, and a third for using no Hint or Rescue. Undo is free, and so is Names, which answers "
      "the clues."
    </p>
    <p>
      "Cross out, on the tape, is free too. It takes back just that swap, and the others stay. The "
      "machine refuses if they couldn't have been made without it."
    </p>
    <shortcuts.Sheet class="wide-only" commands={keys.commands}/>
  </Notice>
}
