// Prints an SVG picture of a shaggy creature in a breeze, before and after a haircut.

import furscan { Marks, Strands }
import markup
import math { pi, tau }
import random

const hair_count = 7000
const body_radius = 120.0
const segment_length = 7.0

// In the picture's coordinates, where y grows downward.
data Point { x: F64, y: F64 }
Point is vector

// One straight piece of a hair.
data Segment { from: Point, to: Point, lightness: F64 }

type Coat { segments: List<Segment>, strands: Strands }

data Hair { root: Point, direction: F64, curl: F64, lightness: F64, length: u32 }

// Returns the hairs from the back of the body to the front, which is the order to draw them in.
fn plant_hairs() -> List<Hair> {
  var rng = random.new(7)
  List.filled_by(hair_count, number => {
    outward = (1.0 - F64(number) / F64(hair_count)).sqrt()
    around = rng.float() * tau

    // Neighbours curl alike, and so gather into locks.
    lock = (around * 13.0 + outward * 9.0).sin()
    root = heading(around) * (outward * body_radius)
    Hair {
      root,
      direction: around + 0.12 * rng.normal(),
      curl: 0.06 * lock + 0.02 * rng.normal(),
      lightness: 0.42 - 0.001 * root.y + 0.06 * lock + 0.05 * rng.normal(),
      length: u32(3.0 + 7.0 * outward + 4.0 * rng.float()),
    }
  })
}

// A hair's first bend is its direction. The others curl it, and lean it away from the wind.
fn Hair.bends(self) -> List<F64> {
  lean = 0.09 * (0.3 * pi - @direction).sin()
  List.filled_by(@length, i => if i == 0 { @direction } else { @curl + lean })
}

fn grow(hairs: [Hair]) -> Coat {
  strands = Strands.of_lengths(hairs.map(hair => hair.length))

  // One scan turns bends into angles, and another turns steps into distances from the root.
  angles = furscan.steady_scan(hairs.flat_map(hair => hair.bends()), strands)
  steps = angles.map(angle => heading(angle) * segment_length)
  var reaches = copy steps
  furscan.steady_scan_in_place_with(edit reaches, strands, (a, b) => a + b)

  var segments = List<Segment>()
  for hair in hairs {
    for along in 0..Int(hair.length) {
      to = hair.root + reaches[segments.size]
      lightness = hair.lightness + 0.03 * F64(along)
      segments.push(Segment { from: to - steps[segments.size], to, lightness })
    }
  }

  Coat { segments, strands }
}

// Clips the coat to a round head with two pointed ears.
fn Coat.trimmed(self) -> Coat {
  // A segment falls if it's outside the shape, or if one nearer its root is.
  var falls = @segments.map(segment => not is_in_shape(segment.to))
  furscan.steady_scan_in_place_with(edit falls, @strands, (a, b) => a or b)
  chosen = Marks.by(falls.size, i => not falls[i])
  Coat { segments: furscan.compact(@segments, chosen), strands: @strands.compact(chosen) }
}

fn is_in_shape(point: Point) -> Bool {
  from_ear = (point.x.abs().atan2(-point.y) - 0.62).abs()
  (point.x * point.x + point.y * point.y).sqrt() < max(body_radius + 12.0, 200.0 - 190.0 * from_ear)
}

fn heading(angle: F64) -> Point { Point { x: angle.cos(), y: angle.sin() } }

fn Coat.drawing(self, x: Int) -> Html {
  lines: List<Html> = @segments.map(segment => segment.drawing())
  """
    <g transform="translate({x} 230)" stroke-width="1.3" stroke-linecap="round">
    <ellipse cy="172" rx="140" ry="14" fill="#c9d5d2"/>
    <path d="M-42 100V168H-66M42 100V168H66" fill="none" stroke="#40281c" stroke-width="15"/>
    <circle r="{body_radius}" fill="#6b3410"/>
    {lines}
    <circle cx="-42" cy="-16" r="23" fill="#fff"/><circle cx="42" cy="-16" r="23" fill="#fff"/>
    <circle cx="-38" cy="-14" r="14" fill="#21130c"/><circle cx="38" cy="-14" r="14" fill="#21130c"/>
    <circle cx="-43" cy="-20" r="4" fill="#fff"/><circle cx="33" cy="-20" r="4" fill="#fff"/>
    <ellipse cy="18" rx="14" ry="10" fill="#21130c"/>
    <path d="M-22 38Q-11 50 0 34Q11 50 22 38" fill="none" stroke="#21130c" stroke-width="4"/>
    </g>
    """
}

fn Segment.drawing(self) -> Html {
  (x1, y1) = (@from.x.to_fixed(1), @from.y.to_fixed(1))
  (x2, y2) = (@to.x.to_fixed(1), @to.y.to_fixed(1))
  color = [400.0, 250.0, 130.0].map(peak => (peak * @lightness).to_int_clamped(0, 255).hex(2))
  "<path d='M{x1} {y1}L{x2} {y2}' stroke='#{color.join("")}'/>"
}

fn main() {
  shaggy = grow(plant_hairs())
  picture: Html = """
    <svg xmlns="http://www.w3.org/2000/svg" width="920" height="460">
    <rect width="920" height="460" fill="#e6efec"/>
    {shaggy.drawing(240)}
    {shaggy.trimmed().drawing(700)}
    </svg>
    """

  Console.print(picture.text())
}
