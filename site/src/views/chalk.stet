// What's chalked down the sides of the board, when a class is small enough to leave room.
import ../art/vowel { Vowel }

const bubbles = [(78, 122), (44, 88), (108, 78), (66, 42), (122, 28)]

pub view ChalkNotes() {
  <div class="margin">
    <div class="notes">
      <p>"An accident has swapped the whole class's vowels!"</p>
      <p>"Get everyone back to the word on their name tag."</p>
      <p>"Each swap must make two real words, and no pair can ever swap twice."</p>
    </div>
  </div>
}

pub view ChalkFlask() {
  <div class="margin">
    <svg viewBox="0 0 160 300" aria-hidden="true">
      <path d="M60 150h40M65 150v42l-40 78q-6 16 12 16h86q18 0 12-16l-40-78v-42"/>
      <path d="M43 236q10-8 19 0t19 0t19 0t18 0M52 262l14-14M64 274l26-26M88 274l20-20"/>
      for at, vowel in Vowel.all key vowel {
        (x, y) = bubbles[at]
        <g class="bubble" style.color={vowel.color} style.--turn={at}>
          <circle cx={x} cy={y} r="16"/>
          <text x={x} y={y + 7}>"{vowel.letter}"</text>
        </g>
      }
    </svg>
  </div>
}
