// Expressions, drawn for a head that is centred on (60, 50).
import ./vowel { Expression, Vowel }

const ink = "#33211c"
const tongue = "#f2707f"

pub view Face(expression: Expression) {
  <g
    class="face"
    data-eyes={expression.eyes.name}
    data-mouth={expression.mouth.name}
    fill="none"
    stroke={ink}
    stroke-width="2.2"
    stroke-linecap="round"
    stroke-linejoin="round"
  >
    <Eyes vowel={expression.eyes}/>
    <Mouth vowel={expression.mouth}/>
  </g>
}

view Eyes(vowel: Vowel) {
  match vowel {
    :a => {
      <path d="M43 52q5.5-8 11 0M66 52q5.5-8 11 0" stroke-width="2.8"/>
      <path d="M41 53l-3 1.5M79 53l3 1.5" stroke-width="1.4"/>
    }
    :e => {
      <path d="M43 42q5-4 10-1M67 41q5-3 10 1"/>
      <OpenEye x={49} radius={4.8} pupil={2.9}/>
      <OpenEye x={71} radius={4.8} pupil={2.9}/>
    }
    :i => {
      <path d="M42 42q5-6 12-2M66 44l10-1"/>
      <OpenEye x={49} radius={4.8} pupil={2.9}/>
      <path d="M76 48l-9 3 9 2.5" stroke-width="2.6"/>
    }
    :o => {
      <path d="M42 40q5-5 11-2M67 38q6-3 11 2"/>
      <OpenEye x={49} radius={7.0} pupil={1.8}/>
      <OpenEye x={71} radius={7.0} pupil={1.8}/>
    }
    :u => {
      <OpenEye x={49} radius={4.4} pupil={2.4}/>
      <OpenEye x={71} radius={4.4} pupil={2.4}/>
      <path d="M42 43l13 5M78 43l-13 5" stroke-width="4"/>
    }
  }
}

view OpenEye(x: Int, radius: F64, pupil: F64) {
  <g class="eye">
    <circle cx={x} cy="50" r={radius} fill="white" stroke-width="1.2"/>
    <circle cx={x} cy="50" r={pupil} fill={ink} stroke="none"/>
  </g>
}

view Mouth(vowel: Vowel) {
  match vowel {
    :a => {
      <path d="M49 61h22c0 18-22 18-22 0z" fill="#7a2230"/>
      <path d="M54 71.5q6-6 12 0q-6 4-12 0z" fill={tongue} stroke="none"/>
    }
    :e => {
      <path d="M45 61q15 4 30 0q-2 11-15 11t-15-11z" fill="white" stroke-width="1.8"/>
      <path d="M53 63v7.5M60 63.5v8M67 63v7.5" stroke-width="1"/>
    }
    :i => {
      <path d="M60 67v4c1 6 10 5 9-2l-1-4.5z" fill={tongue} stroke-width="1.6"/>
      <path d="M49 65q13 5 23-3"/>
    }
    :o => <ellipse cx="60" cy="68" rx="5.5" ry="7" fill="#7a2230"/>
    :u => <path d="M51 70q9-10 18 0M57 72h6" stroke-width="2.4"/>
  }
}
