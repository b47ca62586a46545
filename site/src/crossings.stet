// Finds which wire passes behind wherever two cross. It goes by the dots alone, whose light is how
// near the hint has brought them. So with no hint, neither wire is behind.
import ./drawing { Corner, Dot, draw_with_hint }
import ./mesh { Edge }
import ./reading { Hint, hinted_reading }

// `far` is broken where `near` crosses it.
pub data Gap { far: Edge, near: Edge }

data Wire { from: Dot, to: Dot }

fn wire_of(edge: Edge, dots: [Dot]) -> Wire { Wire { from: dots[edge.from], to: dots[edge.to] } }

pub fn gaps_in(edges: [Edge], dots: [Dot]) -> List<Gap> {
  claim every gap: Gap {
    result.has(gap) == (edges.has(gap.far) and edges.has(gap.near) and belongs(gap, dots))
  }

  var gaps = List<Gap>()
  for i, far in edges {
    invariant every gap: Gap {
      gaps.has(gap) == (edges[..i].has(gap.far) and edges.has(gap.near) and belongs(gap, dots))
    }

    for j, near in edges {
      invariant every gap: Gap {
        gaps.has(gap)
          == ((edges[..i].has(gap.far) and edges.has(gap.near)
              or gap.far == far and edges[..j].has(gap.near))
            and belongs(gap, dots))
      }

      if wire_of(far, dots).passes_behind(wire_of(near, dots)) { gaps.push(Gap { far, near }) }
    }
  }

  gaps
}

spec fn belongs(gap: Gap, dots: [Dot]) -> Bool {
  is_behind(wire_of(gap.far, dots), wire_of(gap.near, dots))
}

fn Wire.passes_behind(self, other: Wire) -> Bool {
  claim result == is_behind(self, other)

  proof if lies_across(self, other) and lies_across(other, self) { meet_if_straddling(self, other) }
  proof if is_behind(self, other) {
    straddling_if_they_meet(self, crossing(self, other), other, crossing(other, self))
    straddling_if_they_meet(other, crossing(other, self), self, crossing(self, other))
  }

  @straddles(other) and other.straddles(self) and @light_at(other) < other.light_at(self)
}

// Whether this wire's ends are on opposite sides of the other's line. A corner that the two share
// is on neither side.
fn Wire.straddles(self, other: Wire) -> Bool {
  claim result == lies_across(self, other)

  (from, to) = (other.offset(@from), other.offset(@to))
  from < 0 < to or to < 0 < from
}

// How far a dot is to one side of this wire's line, times the wire's length.
fn Wire.offset(self, dot: Dot) -> Int {
  claim result == area(self, dot)

  (@to.x - @from.x) * (dot.y - @from.y) - (@to.y - @from.y) * (dot.x - @from.x)
}

// This wire's light where it crosses the other's line. Each end counts for more the closer it is to
// that line. Its size counts too, since perspective stretches a wire's near half over more of the
// screen.
fn Wire.light_at(self, other: Wire) -> i128 {
  claim result == light(self, crossing(self, other))

  from_weight = i128(other.offset(@to).abs()) * @from.size
  to_weight = i128(other.offset(@from).abs()) * @to.size
  (from_weight * @from.light + to_weight * @to.light) / (from_weight + to_weight)
}

// The rest of this file is only for proofs.

// A point between a wire's ends on the screen, which is their average with these weights.
spec data Mix { from: Int, to: Int }

// Whether a point of one wire is at the same place on the screen as a point of the other.
spec fn meet(one: Wire, a: Mix, other: Wire, b: Mix) -> Bool {
  a.from > 0
    and a.to > 0
    and b.from > 0
    and b.to > 0
    and (a.from * one.from.x + a.to * one.to.x) * (b.from + b.to)
      == (b.from * other.from.x + b.to * other.to.x) * (a.from + a.to)
    and (a.from * one.from.y + a.to * one.to.y) * (b.from + b.to)
      == (b.from * other.from.y + b.to * other.to.y) * (a.from + a.to)
}

spec fn are_parallel(one: Wire, other: Wire) -> Bool {
  (one.to.x - one.from.x) * (other.to.y - other.from.y)
    == (one.to.y - one.from.y) * (other.to.x - other.from.x)
}

// The light at a point of a wire. As at a corner, that's its nearness times the hint's strength.
spec fn light(wire: Wire, at: Mix) -> Int {
  average(at.from * wire.from.size, wire.from.light, at.to * wire.to.size, wire.to.light)
}

spec fn average(first_weight: Int, first: Int, second_weight: Int, second: Int) -> Int {
  whole = first_weight + second_weight
  if whole == 0 { 0 } else { (first_weight * first + second_weight * second) / whole }
}

// Twice the area of the triangle that a wire makes with a dot. Its sign tells the dot's side.
spec fn area(wire: Wire, dot: Dot) -> Int {
  (wire.from.x - dot.x) * (wire.to.y - dot.y) - (wire.from.y - dot.y) * (wire.to.x - dot.x)
}

// The only point of `wire` at which the two could cross.
spec fn crossing(wire: Wire, other: Wire) -> Mix {
  Mix { from: area(other, wire.to).abs(), to: area(other, wire.from).abs() }
}

// The two wires really cross, and `near` is the nearer at that very point.
spec fn is_behind(far: Wire, near: Wire) -> Bool {
  (on_far, on_near) = (crossing(far, near), crossing(near, far))
  meet(far, on_far, near, on_near)
    and not are_parallel(far, near)
    and light(far, on_far) < light(near, on_near)
}

// Wherever two wires cross, the farther is found.
pub proof fn no_crossing_is_missed(far: Wire, on_far: Mix, near: Wire, on_near: Mix) {
  require far.from.size > 0 and far.to.size > 0 and near.from.size > 0 and near.to.size > 0
  require meet(far, on_far, near, on_near) and not are_parallel(far, near)
  claim is_behind(far, near) == (light(far, on_far) < light(near, on_near))

  // On each wire, `crossing` gives that same point.
  found_where_they_meet(far, on_far, near, on_near)
  found_where_they_meet(near, on_near, far, on_far)
  meet_if_straddling(far, near)
}

spec fn lies_across(wire: Wire, other: Wire) -> Bool {
  area(other, wire.from) < 0 < area(other, wire.to)
    or area(other, wire.to) < 0 < area(other, wire.from)
}

proof fn meet_if_straddling(wire: Wire, other: Wire) {
  require lies_across(wire, other) and lies_across(other, wire)
  claim meet(wire, crossing(wire, other), other, crossing(other, wire))
    and not are_parallel(wire, other)
}

proof fn straddling_if_they_meet(wire: Wire, at: Mix, other: Wire, on_other: Mix) {
  require meet(wire, at, other, on_other) and not are_parallel(wire, other)
  claim lies_across(wire, other)
  claim at.from * crossing(wire, other).to == at.to * crossing(wire, other).from

  spec from = area(other, wire.from)
  spec to = area(other, wire.to)
  prove (at.from * from + at.to * to) * (on_other.from + on_other.to) == 0
}

proof fn found_where_they_meet(wire: Wire, at: Mix, other: Wire, on_other: Mix) {
  require wire.from.size > 0 and wire.to.size > 0
  require meet(wire, at, other, on_other) and not are_parallel(wire, other)
  claim lies_across(wire, other) and light(wire, crossing(wire, other)) == light(wire, at)

  straddling_if_they_meet(wire, at, other, on_other)
  spec found = crossing(wire, other)
  same_ratio_same_average(
    at.from * wire.from.size,
    at.to * wire.to.size,
    found.from * wire.from.size,
    found.to * wire.to.size,
    wire.from.light,
    wire.to.light,
  )
}

proof fn same_ratio_same_average(a: Int, b: Int, c: Int, d: Int, first: Int, second: Int) {
  require a > 0 and b > 0 and c > 0 and d > 0 and a * d == b * c
  claim average(a, first, b, second) == average(c, first, d, second)

  same_fraction(a * first + b * second, a + b, c * first + d * second, c + d)
}

proof fn same_fraction(a: Int, b: Int, c: Int, d: Int) {
  require b > 0 and d > 0 and a * d == c * b
  claim a / b == c / d
}

// A gap never misleads, and there's none without a hint. It doesn't break both wires, or one that
// the other meets at a corner, or one that's wholly in front in the reading that's hinted.
pub proof fn gaps_tell_the_truth(edges: [Edge], corners: [Corner], hint: Hint, gap: Gap) {
  require [gap.far.from, gap.far.to, gap.near.from, gap.near.to].all(i => 0 <= i < corners.size)
  require gaps_in(edges, draw_with_hint(corners, hint)).has(gap)

  spec reading = hinted_reading(hint)
  claim hint != 0
  claim not gaps_in(edges, draw_with_hint(corners, hint)).has(Gap { far: gap.near, near: gap.far })
  claim every end in [gap.far.from, gap.far.to] { end != gap.near.from and end != gap.near.to }
  claim min(corners[gap.far.from].nearness(reading), corners[gap.far.to].nearness(reading))
    < max(corners[gap.near.from].nearness(reading), corners[gap.near.to].nearness(reading))

  spec dots = draw_with_hint(corners, hint)
  spec far = wire_of(gap.far, dots)
  spec near = wire_of(gap.near, dots)
  prove is_behind(far, near)
  prove far.from.size > 0 and far.to.size > 0 and near.from.size > 0 and near.to.size > 0
  light_is_between_ends(far, crossing(far, near))
  light_is_between_ends(near, crossing(near, far))
  light_follows_nearness(corners, hint, gap.far.from, gap.near.from)
  light_follows_nearness(corners, hint, gap.far.from, gap.near.to)
  light_follows_nearness(corners, hint, gap.far.to, gap.near.from)
  light_follows_nearness(corners, hint, gap.far.to, gap.near.to)
}

proof fn light_is_between_ends(wire: Wire, at: Mix) {
  require wire.from.size > 0 and wire.to.size > 0 and at.from > 0 and at.to > 0
  claim min(wire.from.light, wire.to.light)
    <= light(wire, at)
    <= max(wire.from.light, wire.to.light)
}

proof fn light_follows_nearness(corners: [Corner], hint: Hint, far: Int, near: Int) {
  require 0 <= far < corners.size and 0 <= near < corners.size

  spec dots = draw_with_hint(corners, hint)
  claim if dots[far].light < dots[near].light {
    corners[far].nearness(hinted_reading(hint)) < corners[near].nearness(hinted_reading(hint))
  }
}
