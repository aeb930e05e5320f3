// A bolt of lightning, and two sets of vowels flying past each other. This is only for show, since
// the swap has already been made, so nothing is lost if it's cut short.
import page
import ../art/apparatus { Spirit }
import ../art/vowel { Expression }
import ../rules/lab { Lab, Pair }
import ../rules/roll { Seat }

// flight.css takes the same time.
pub const flight_time = 700ms

// The middle of a photograph, in the window, and its size compared with the drawing's own units.
data Spot { x: F64, y: F64, scale: F64 }

pub view Flight(lab: Lab, pair: Pair) {
  var spots = (spot_of(pair.first), spot_of(pair.second))

  (some(first), some(second)) = @spots else return

  <svg class="flight" aria-hidden="true">
    <polyline class="bolt" points={zigzag(first, second)}/>
    <Traveller word={lab.words[pair.second]} from={first} to={second}/>
    <Traveller word={lab.words[pair.first]} from={second} to={first}/>
  </svg>
}

view Traveller(word: Str, from: Spot, to: Spot) {
  // Each keeps to its own side of the bolt, so that the two don't collide.
  midway = beside(from, to, 0.5, 70.0)

  <g
    class="traveller"
    style.--from="{from.x}px {from.y}px"
    style.--midway="{midway.0}px {midway.1}px"
    style.--to="{to.x}px {to.y}px"
  >
    <g transform="scale({to.scale}) translate(-60 -50)">
      <Spirit expression={Expression.of(word)}/>
    </g>
  </g>
}

fn spot_of(seat: Seat) -> Spot? {
  box = try page.rect("#seat-{seat} .photo")
  Spot { x: box.x + box.width / 2.0, y: box.y + box.height / 2.0, scale: box.width / 120.0 }
}

fn zigzag(from: Spot, to: Spot) -> Text {
  kinks = [0.0, 14.0, -9.0, 20.0, -18.0, 8.0, -21.0, 15.0, -10.0, 0.0]
  var points = List<Text>()
  for at, kink in kinks {
    (x, y) = beside(from, to, F64(at) / F64(kinks.size - 1), kink)
    points.push("{x},{y}")
  }

  points.join(" ")
}

// The point that is this fraction of the way along, and this many pixels to one side.
fn beside(from: Spot, to: Spot, fraction: F64, pixels: F64) -> (F64, F64) {
  (dx, dy) = (to.x - from.x, to.y - from.y)
  sideways = pixels / max((dx * dx + dy * dy).sqrt(), 1.0)
  (from.x + dx * fraction - dy * sideways, from.y + dy * fraction + dx * sideways)
}
