// Finding the hours in which a probe was stuck on one value.
import ../rules/probes { Reading }

pub const shortest_run = 48

// A probe's values are listed oldest first. An hour in which it has none isn't listed, so it
// neither counts towards a run nor breaks one.
pub data Value { hour: Int, reading: Reading }

// The number is spelled out, so as to check `shortest_run`.
spec fn starts_run(values: [Value], from: Int) -> Bool {
  0 <= from <= values.size - 48
    and every i in from..from + 48 { values[i].reading == values[from].reading }
}

spec fn is_in_run(values: [Value], at: Int) -> Bool {
  any from in at - 47..=at { starts_run(values, from) }
}

// Those of the first `count` values that aren't in a run.
spec fn outside_runs(values: [Value], count: Int) -> [Value] {
  range_list(0, count).filter(at => not is_in_run(values, at)).map(at => values[at])
}

// The values that can be believed. A stuck hour has to be just like a blank one, which breaks no
// run, so what is left is looked through again. That's at most 200 times in 400 days.
pub fn believed(values: [Value]) -> List<Value> {
  claim every at in 0..result.size { not is_in_run(result, at) }
  claim every value in result {
    any at in 0..values.size { values[at] == value and not is_in_run(values, at) }
  }

  claim if (every at in 0..values.size { not is_in_run(values, at) }) { result == values }

  left = without_runs(values)
  if left.size == values.size { left } else { believed(left) }
}

fn without_runs(values: [Value]) -> List<Value> {
  claim result == outside_runs(values, values.size)
  claim (result.size == values.size) == every at in 0..values.size { not is_in_run(values, at) }
  claim if result.size == values.size { result == values }

  var left = List<Value>(), from: Size = 0
  while from < values.size {
    // Everything before `from` is dealt with, and the value changes there.
    invariant from <= values.size and left == outside_runs(values, from)
    invariant from == 0 or from == values.size or values[from - 1].reading != values[from].reading

    to = end_of_equal(values, from)
    prove every at in from..to { is_in_run(values, at) == (to - from >= 48) }
    proof kept_or_lost_together(values, from, to, to - from >= 48)
    if to - from < shortest_run { left.extend(values[from..to]) }
    from = to
  }

  left
}

proof fn kept_or_lost_together(values: [Value], from: Size, to: Size, is_lost: Bool) {
  require from <= to <= values.size and every at in from..to { is_in_run(values, at) == is_lost }
  claim outside_runs(values, to)
    == outside_runs(values, from) + values[from..if is_lost { from } else { to }]

  if from < to { kept_or_lost_together(values, from, to - 1, is_lost) }
}

fn end_of_equal(values: [Value], from: Size) -> Size {
  require from < values.size
  claim from < result <= values.size
  claim every i in from..result { values[i].reading == values[from].reading }
  claim result == values.size or values[result].reading != values[from].reading

  var to = from + 1
  while to < values.size and values[to].reading == values[from].reading { to += 1 }
  to
}
