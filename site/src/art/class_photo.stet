// Several bodies side by side in one picture.
import ../rules/roll { Roll }
import ../rules/spelling { Word }
import ./face { Face }
import ./looks { Looks }
import ./portrait { Figure }
import ./vowel { Expression }

const spacing = 84

// The teachers stand behind, and the pupils sit in front.
pub view ClassPhoto(roll: Roll, words: [Word]) {
  live pupils = roll.pupils.size
  live width = max(max(@pupils, roll.teachers.size), 4) * spacing + 40

  // The picture is always the same shape, so a wide class has more wall above it.
  live height = @width / 2

  <svg class="class-photo" viewBox="0 {186 - @height} {@width} {@height}" aria-hidden="true">
    <rect y={186 - @height} width={@width} height={@height} fill="#bfe0d8"/>
    <PhotoRow roll={roll} words={words} from={@pupils} to={words.size} middle={@width / 2} top={6}/>
    <rect y="105" width={@width} height="81" fill="#b57c43"/>
    <rect y="105" width={@width} height="7" fill="#cf9a5f"/>
    <PhotoRow roll={roll} words={words} from={0} to={@pupils} middle={@width / 2} top={86}/>
  </svg>
}

view PhotoRow(roll: Roll, words: [Word], from: Size, to: Size, middle: Int, top: Int) {
  for seat in from..to {
    // A figure is drawn round x = 60.
    left = middle + (2 * seat + 1 - from - to) * spacing / 2 - 60
    <g transform="translate({left} {top})">
      <Figure looks={Looks.of(roll, seat)}/>
      <Face expression={Expression.of(words[seat])}/>
    </g>
  }
}
