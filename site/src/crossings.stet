// Finds which wire passes behind wherever two cross. It goes by the dots alone, whose light is how
// near the hint has brought them. So with no hint, neither wire is behind.
import ./drawing { Dot }
import ./mesh { Edge }

// `far` is broken where `near` crosses it.
pub data Gap { far: Edge, near: Edge }

data Wire { from: Dot, to: Dot }

fn wire_of(edge: Edge, dots: [Dot]) -> Wire { Wire { from: dots[edge.from], to: dots[edge.to] } }

pub fn gaps_in(edges: [Edge], dots: [Dot]) -> List<Gap> {
  var gaps = List<Gap>()
  for far in edges {
    for near in edges {
      if wire_of(far, dots).passes_behind(wire_of(near, dots)) { gaps.push(Gap { far, near }) }
    }
  }

  gaps
}

fn Wire.passes_behind(self, other: Wire) -> Bool {
  @straddles(other) and other.straddles(self) and @light_at(other) < other.light_at(self)
}

// Whether this wire's ends are on opposite sides of the other's line. A corner that the two share
// is on neither side.
fn Wire.straddles(self, other: Wire) -> Bool {
  (from, to) = (other.offset(@from), other.offset(@to))
  from < 0 < to or to < 0 < from
}

// How far a dot is to one side of this wire's line, times the wire's length.
fn Wire.offset(self, dot: Dot) -> Int {
  (@to.x - @from.x) * (dot.y - @from.y) - (@to.y - @from.y) * (dot.x - @from.x)
}

// This wire's light where it crosses the other's line. Each end counts for more the closer it is to
// that line. Its size counts too, since perspective stretches a wire's near half over more of the
// screen.
fn Wire.light_at(self, other: Wire) -> i128 {
  from_weight = i128(other.offset(@to).abs()) * @from.size
  to_weight = i128(other.offset(@from).abs()) * @to.size
  (from_weight * @from.light + to_weight * @to.light) / (from_weight + to_weight)
}
