// School photographs. The body comes from the looks, and the face and backdrop from the vowels.
import ./face { Face }
import ./looks { Looks }
import ./vowel { Expression }

pub view Portrait(looks: Looks, expression: Expression, has_goggles: Bool = false) {
  <svg
    class="portrait"
    viewBox="0 0 120 100"
    preserveAspectRatio="xMidYMid slice"
    aria-hidden="true"
  >
    <rect class="backdrop" width="120" height="100" fill={expression.eyes.color}/>
    <path class="backdrop" d="M120 0v100H0z" fill={expression.mouth.color}/>
    <circle cx="60" cy="50" r="46" fill="white" opacity="0.3"/>
    <Figure looks={looks}/>
    <Face expression={expression}/>
    if has_goggles { <Goggles/> }
  </svg>
}

// A body with no expression on it.
pub view Figure(looks: Looks) {
  <path d={looks.hairstyle.behind} fill={looks.hair}/>
  if looks.is_teacher { <LabCoat shirt={looks.shirt}/> } else { <Uniform jumper={looks.shirt}/> }
  <g fill={looks.skin}>
    <path d="M52 74h16v9l-8 6-8-6z"/>
    <path d="M52 74h16v7q-8 3-16 0z" fill="black" opacity="0.14"/>
    <circle cx="33" cy="54" r="5.5"/>
    <circle cx="87" cy="54" r="5.5"/>
    <ellipse cx="60" cy="50" rx="27" ry="29.5"/>
  </g>
  <g fill="#ff5d5d" opacity="0.22">
    <circle cx="42" cy="60" r="5"/>
    <circle cx="78" cy="60" r="5"/>
  </g>
  <path
    d="M57.5 57q2.5 2.5 5 0"
    fill="none"
    stroke="black"
    stroke-width="1.5"
    stroke-linecap="round"
    opacity="0.35"
  />
  <path d={looks.hairstyle.in_front} fill={looks.hair}/>
}

view Uniform(jumper: Literal) {
  <path d="M24 101q2-17 27-19h18q25 2 27 19z" fill={jumper}/>
  <path d="M51 80l-6 4 8 10 7-5 7 5 8-10-6-4z" fill="white"/>
  <path d="M60 88l-3.5 4 1 9h5l1-9z" fill="#f2b632"/>
}

view LabCoat(shirt: Literal) {
  <path d="M14 101q2-18 36-20h20q34 2 36 20z" fill="#fbfbf7"/>
  <path d="M49 81h22l-3 20H52z" fill={shirt}/>
  <path
    d="M47 81l-7 9 8 2-2 3 5 6M73 81l7 9-8 2 2 3-5 6"
    fill="none"
    stroke="#b9bec4"
    stroke-width="1.4"
  />
}

// They're pushed up on the forehead, where they don't hide the expression.
pub view Goggles() {
  <g class="goggles" stroke="#27343a" stroke-width="2.2">
    <path d="M35 32q25-10 50 0" fill="none" stroke-width="4"/>
    <rect x="41" y="21" width="18" height="13" rx="6" fill="#aef3f0"/>
    <rect x="61" y="21" width="18" height="13" rx="6" fill="#aef3f0"/>
    <path d="M46 29l4-4M66 29l4-4" stroke="white" stroke-width="1.6" stroke-linecap="round"/>
  </g>
}
