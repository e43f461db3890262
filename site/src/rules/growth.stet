// The stock in any hour, from the few hours in which it's known.
import ./room { Stock }

// What a record says, and the clock's number for the hour at which it starts.
pub data Census { hour: Int, fish: Int, grams_each: Int } where fish >= 0 and grams_each > 0

pub type Censuses = List<Census> where not it.is_empty() and is_in_order(it)

fn is_in_order(censuses: [Census]) -> Bool {
  every i in 1..censuses.size { censuses[i - 1].hour < censuses[i].hour }
}

pub fn stock_at(censuses: Censuses, hour: Int, most_per_litre: Int) -> Stock {
  claim result.most_per_litre == most_per_litre

  // A number holds until the next one, and the weight is on the line between the two.
  claim every i in 1..censuses.size {
    (before, after) = (censuses[i - 1], censuses[i])
    if before.hour <= hour < after.hour {
      result.fish == before.fish and result.grams_each == weight_between(before, after, hour)
    }
  }

  // Beyond each end, the nearest holds.
  spec first = censuses[0]
  spec last = censuses[censuses.size - 1]
  claim if hour < first.hour {
    result.fish == first.fish and result.grams_each == first.grams_each
  }

  claim if hour >= last.hour {
    result.fish == last.fish and result.grams_each == last.grams_each
  }

  next = censuses.partition_point(census => census.hour <= hour)
  held = censuses[max(next - 1, 0)]
  is_between = 0 < next < censuses.size
  grams_each = if is_between { weight_between(held, censuses[next], hour) } else { held.grams_each }
  Stock { fish: held.fish, grams_each, most_per_litre }
}

fn weight_between(before: Census, after: Census, hour: Int) -> Int {
  require before.hour <= hour < after.hour

  // It's the nearest gram to the straight line, and a half goes up.
  spec gap = after.hour - before.hour
  spec gained = (after.grams_each - before.grams_each) * (hour - before.hour)
  claim -gap < 2 * ((result - before.grams_each) * gap - gained) <= gap

  // No fish is made lighter or heavier than both records say, and a record's own hour agrees with
  // it.
  claim min(before.grams_each, after.grams_each) <= result
  claim result <= max(before.grams_each, after.grams_each)
  claim if hour == before.hour { result == before.grams_each }

  (elapsed, left) = (hour - before.hour, after.hour - hour)
  total = before.grams_each * left + after.grams_each * elapsed
  (2 * total + elapsed + left) / (2 * (elapsed + left))
}
