// What a string of probes says about the water at a depth, and where it says nothing.

// The water is cut into layers of 10 cm, and each is judged at its middle. Layer 0 is at the
// surface, and the last one ends at 100 m.
pub const layers_per_metre = 10
pub const layer_count = 1000

pub type Layer = Int where 0 <= it < layer_count

// A depth in decimetres, which is also the number of layers above it.
pub type Depth = Int where 0 <= it <= layer_count

// The top probe speaks for one metre above it, and the bottom probe for one metre below.
pub const reach = 10

// The line between two probes is only believed within five metres of one of them.
const line_reach = 50

// Hundredths of a degree, or of a percentage point of oxygen saturation.
pub type Reading = Int where -1000 <= it <= 25_000

// A probe is dead during an hour in which it has no reading.
pub data Probe { depth: Depth, reading: Reading? }

// One hour of one kind of probe, from the top down.
pub type Profile = List<Probe> where is_in_order(it)

fn is_in_order(probes: [Probe]) -> Bool {
  every i in 1..probes.size { probes[i - 1].depth < probes[i].depth }
}

// The exact fraction total / weight, so that no rounding can carry a value across a limit.
pub data Estimate { total: Int, weight: Int }

pub fn Estimate.is_at_most(self, limit: Reading) -> Bool { @total <= limit * @weight }

pub fn Estimate.is_at_least(self, limit: Reading) -> Bool { @total >= limit * @weight }

// Draws a straight line between the probes just above and below the layer. If either is dead the
// answer is none, since a line across a dead probe could hide a warm or airless layer. So could one
// across the middle of a wide gap.
pub fn estimate(profile: Profile, layer: Layer) -> Estimate? {
  // Between two neighbours, the layer is known just when both are alive and its middle is within
  // 5 m of one, which is 100 half layers. It's then on their line.
  claim every i in 1..profile.size {
    if profile[i - 1].depth <= layer < profile[i].depth {
      middle = 2 * layer + 1
      is_far = middle - 2 * profile[i - 1].depth > 100 and 2 * profile[i].depth - middle > 100
      result == if is_far { none } else { between(profile[i - 1], profile[i], layer) }
    }
  }

  // Beyond an end, it's only known within a metre. That's spelled out, so as to check `reach`.
  claim if profile.is_empty() { result is none }
  claim if profile.first() is some(top) and layer < top.depth {
    result == if top.depth - layer <= 10 { alone(top) } else { none }
  }

  claim if profile.last() is some(bottom) and layer >= bottom.depth {
    result == if layer - bottom.depth < 10 { alone(bottom) } else { none }
  }

  if profile.is_empty() { return none }
  below = profile.partition_point(probe => probe.depth <= layer)
  if below == 0 {
    if profile[0].depth - layer <= reach { alone(profile[0]) } else { none }
  } else if below == profile.size {
    if layer - profile[below - 1].depth < reach { alone(profile[below - 1]) } else { none }
  } else if profile[below - 1].depth + line_reach <= layer < profile[below].depth - line_reach {
    none
  } else {
    between(profile[below - 1], profile[below], layer)
  }
}

fn alone(probe: Probe) -> Estimate? {
  claim (result is none) == (probe.reading is none)
  claim if result is some(value) { value.weight == 1 and probe.reading == value.total }

  Estimate { total: try probe.reading, weight: 1 }
}

fn between(upper: Probe, lower: Probe, layer: Layer) -> Estimate? {
  claim (result is none) == (upper.reading is none or lower.reading is none)

  // It starts from the upper reading, and has gone as far towards the lower as the layer's middle.
  claim if result is some(value) and upper.reading is some(a) and lower.reading is some(b) {
    value.weight == 2 * (lower.depth - upper.depth)
      and value.total == a * value.weight + (b - a) * (2 * (layer - upper.depth) + 1)
  }

  // A value is never invented beyond the two readings that it lies between.
  claim if upper.depth <= layer < lower.depth and result is some(value) {
    upper.reading is some(a)
      and lower.reading is some(b)
      and value.weight > 0
      and value.is_at_least(min(a, b))
      and value.is_at_most(max(a, b))
  }

  // The distances are in half layers, because they are measured from the layer's middle.
  to_upper = 2 * (layer - upper.depth) + 1
  to_lower = 2 * (lower.depth - layer) - 1
  Estimate {
    total: (try upper.reading) * to_lower + (try lower.reading) * to_upper,
    weight: to_upper + to_lower,
  }
}

// The value at exactly this depth, where another kind of probe may hang. A probe that is there
// speaks for itself, even if its neighbours are dead.
pub fn estimate_at_depth(profile: Profile, depth: Depth) -> Estimate? {
  claim every probe in profile {
    if probe.depth == depth { result == alone(probe) }
  }

  if profile.is_empty() { return none }
  below = profile.partition_point(probe => probe.depth <= depth)
  if below == 0 {
    return if profile[0].depth - depth <= reach { alone(profile[0]) } else { none }
  }

  upper = profile[below - 1]
  to_upper = depth - upper.depth
  if to_upper == 0 { return alone(upper) }
  if below == profile.size {
    return if to_upper <= reach { alone(upper) } else { none }
  }

  lower = profile[below]
  to_lower = lower.depth - depth
  if min(to_upper, to_lower) > line_reach { return none }
  Estimate {
    total: (try upper.reading) * to_lower + (try lower.reading) * to_upper,
    weight: to_upper + to_lower,
  }
}

// Where the line that `layer` is on ends, at the next probe or at an edge of the probes' reach.
pub fn end_of_line(profile: Profile, layer: Layer) -> Depth {
  claim result > layer

  if profile.is_empty() { return layer_count }
  below = profile.partition_point(probe => probe.depth <= layer)
  if below == 0 and layer < profile[0].depth - reach { return profile[0].depth - reach }
  if 0 < below < profile.size {
    far_from = profile[below - 1].depth + line_reach
    far_to = profile[below].depth - line_reach
    if far_from < far_to and layer < far_to {
      return if layer < far_from { far_from } else { far_to }
    }
  }

  if below < profile.size { return profile[below].depth }
  end_of_reach = profile[below - 1].depth + reach
  if layer < end_of_reach { min(end_of_reach, layer_count) } else { layer_count }
}

// On one line, a layer between two others is known if they are, and on their side of any limit.
pub proof fn crosses_once(profile: Profile, limit: Reading, a: Layer, b: Layer, c: Layer) {
  require a <= b <= c < end_of_line(profile, a)

  spec (upper, middle, lower) = (estimate(profile, a), estimate(profile, b), estimate(profile, c))
  claim (upper is none) == (middle is none) and (middle is none) == (lower is none)
  claim if upper is some(u) and middle is some(m) and lower is some(l) {
    (u.is_at_most(limit) != l.is_at_most(limit) or m.is_at_most(limit) == u.is_at_most(limit))
      and (u.is_at_least(limit) != l.is_at_least(limit)
        or m.is_at_least(limit) == u.is_at_least(limit))
  }

  below = profile.partition_point(probe => probe.depth <= a)
  if 0 < below < profile.size and upper is not none {
    (above, under) = (profile[below - 1], profile[below])
    prove upper == between(above, under, a)
    prove middle == between(above, under, b)
    prove lower == between(above, under, c)
    line_is_straight(above, under, a, b, c)
  }
}

proof fn line_is_straight(above: Probe, under: Probe, a: Layer, b: Layer, c: Layer) {
  require above.depth <= a <= b <= c < under.depth
  claim if between(above, under, a) is some(u)
      and between(above, under, b) is some(m)
      and between(above, under, c) is some(l) {
    u.weight == m.weight == l.weight
      and (u.total <= m.total <= l.total or u.total >= m.total >= l.total)
  }
}

// Whether the layer is anywhere between the neighbours of a dead probe.
pub spec fn is_uncovered(profile: [Probe], layer: Int) -> Bool {
  any i in 0..profile.size {
    profile[i].reading is none
      and (i == 0 or profile[i - 1].depth <= layer)
      and (i == profile.size - 1 or layer < profile[i + 1].depth)
  }
}

pub proof fn dead_probe_leaves_unknown(profile: Profile, layer: Layer) {
  claim if is_uncovered(profile, layer) { estimate(profile, layer) is none }
}
