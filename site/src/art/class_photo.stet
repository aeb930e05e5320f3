// Several bodies side by side in one picture.
import ../rules/lab { Lab }
import ./face { Face }
import ./looks { Looks }
import ./portrait { Figure }
import ./vowel { Expression }

const spacing = 84

// The teachers stand behind, and the pupils sit in front.
pub view ClassPhoto(lab: Lab) {
  live pupils = lab.roll.pupils.size
  live width = max(max(@pupils, lab.roll.teachers.size), 4) * spacing + 40

  // The picture is always the same shape, so a wide class has more wall above it.
  live height = @width / 2

  <svg class="class-photo" viewBox="0 {186 - @height} {@width} {@height}" aria-hidden="true">
    <rect y={186 - @height} width={@width} height={@height} fill="#bfe0d8"/>
    <PhotoRow lab={lab} from={@pupils} to={lab.words.size} middle={@width / 2} top={6}/>
    <rect y="105" width={@width} height="81" fill="#b57c43"/>
    <rect y="105" width={@width} height="7" fill="#cf9a5f"/>
    <PhotoRow lab={lab} from={0} to={@pupils} middle={@width / 2} top={86}/>
  </svg>
}

view PhotoRow(lab: Lab, from: Size, to: Size, middle: Int, top: Int) {
  for seat in from..to {
    // A figure is drawn round x = 60.
    left = middle + (2 * seat + 1 - from - to) * spacing / 2 - 60
    <g transform="translate({left} {top})">
      <Figure looks={Looks.of(lab.roll, seat)}/>
      <Face expression={Expression.of(lab.words[seat])}/>
    </g>
  }
}
