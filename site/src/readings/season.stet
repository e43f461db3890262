// A season of readings, with an entry for every hour, even one that has no readings.
import ../rules/probes { Depth, Profile }
import ../rules/tally { Span }
import ../rules/water { Hour }
import ./clock

pub table Quantity | label: Str {
  temperature      | "temperature"
  oxygen           | "oxygen"
}

// `first_hour` is the clock's number for hours[0]. Every hour has the same probes.
pub data Season { first_hour: Int, hours: List<Hour> } where not hours.is_empty()

pub fn Season.whole(self) -> Span { Span { from: 0, to: @hours.size } }

// Writes the start of one of the season's hours by a strftime pattern.
pub fn Season.format(self, pattern: Str, hour: Int) -> Text {
  clock.format(pattern, @first_hour + hour)
}

// The depths that have a probe of either kind, from the top down.
pub fn Season.sensor_depths(self) -> List<Depth> {
  var depths = List<Depth>()
  for probe in @hours[0].temperature + @hours[0].oxygen {
    if not depths.has(probe.depth) { depths.push(probe.depth) }
  }

  depths.sorted()
}

pub fn profile_of(hour: Hour, quantity: Quantity) -> read Profile {
  if quantity == :temperature { hour.temperature } else { hour.oxygen }
}
