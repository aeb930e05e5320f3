// The top of the machine: a coil between two bell jars, where vowels wait to be swapped.
import ./face { Face }
import ./vowel { Expression }

pub view Apparatus(left: Expression?, right: Expression?) {
  <svg class="apparatus" viewBox="0 0 280 124" aria-hidden="true">
    <path
      d="M58 26C58-4 100 44 126 24M222 26c0-30-42 18-68-2"
      fill="none"
      stroke="#c4372f"
      stroke-width="3.5"
    />
    <Jar x={58} expression={left}/>
    <Jar x={222} expression={right}/>
    <path d="M118 124l6-16h32l6 16z" fill="#39464b"/>
    <rect x="130" y="38" width="20" height="72" fill="#8a4a22"/>
    for turn in 0..8 {
      <rect x="126" y={46 + turn * 8} width="28" height="5" rx="2.5" fill="#e2904a"/>
    }
    <circle cx="140" cy="24" r="17" fill="#c9d3d8" stroke="#39464b" stroke-width="2.5"/>
    <path
      d="M130 22a11 11 0 0 1 9-8"
      fill="none"
      stroke="white"
      stroke-width="3"
      stroke-linecap="round"
    />
    if left is not none { <path class="arc" d="M126 38l-9 5 4 7-13 3 3 8-12 5"/> }
    if right is not none { <path class="arc" d="M154 38l9 5-4 7 13 3-3 8 12 5"/> }
  </svg>
}

view Jar(x: Int, expression: Expression?) {
  <g class="jar" transform="translate({x} 0)">
    <circle cy="26" r="6" fill="#d9a441"/>
    <path d="M-40 114V68a40 38 0 0 1 80 0v46z" fill="#d8f1f0" stroke="#6f9aa0" stroke-width="2.5"/>
    if expression is some(held) {
      <g transform="translate(-54 27) scale(0.9)">
        <g class="bobbing"><Spirit expression={held}/></g>
      </g>
    }
    <path
      d="M-32 66a32 30 0 0 1 15-24"
      fill="none"
      stroke="white"
      stroke-width="4"
      stroke-linecap="round"
    />
    <rect x="-46" y="112" width="92" height="14" rx="4" fill="#d9a441"/>
  </g>
}

// Vowels with no body, which look like a small ghost.
pub view Spirit(expression: Expression) {
  <path
    d="M29 52a31 31 0 0 1 62 0v34q-5-8-10.3 0t-10.3 0t-10.4 0t-10.4 0t-10.3 0t-10.3 0z"
    fill={expression.mouth.color}
  />
  <path d="M29 58v-6a31 31 0 0 1 62 0v6z" fill={expression.eyes.color}/>
  <Face expression={expression}/>
}
