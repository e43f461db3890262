// Telling from a file's numbers whether its oxygen is percent saturation. No other unit can be
// used, since converting it needs the salinity.
import ../rules/water { Hour }
import ./unusable { Unusable }

pub const advice =
  "This page needs oxygen as percent saturation, and not in another unit such as mg/L."

// `says_percent` is whether each column of oxygen has % in its name.
pub fn check(hours: [Hour], clues: UnitClues, says_percent: Bool) {
  if is_by_weight(hours) { fail Unusable { reason: advice } }
  if not says_percent and clues.is_doubtful() {
    fail Unusable {
      reason: "Its oxygen doesn't look like percent saturation. If it is, put % in each oxygen column's name.",
    }
  }
}

// No sea is this poor in oxygen all season, so such numbers are milligrams in a litre.
const highest_by_weight = 2000

fn is_by_weight(hours: [Hour]) -> Bool {
  highest = hours.filter_map(hour => hour.oxygen.filter_map(probe => probe.reading).max()).max()
  highest is some(value) and value <= highest_by_weight
}

// How many of a file's numbers for oxygen are usual for percent saturation, and how many for
// another unit. Counting them means that a few stray ones can't decide which it is.
pub data UnitClues { for_percent: Int = 0, against: Int = 0 }

// Sea water has about 9 mg/L, 21 kPa, 210 hPa or 280 µM. Anything above 500 is an error code.
pub fn UnitClues.add(edit self, value: F64) {
  if 25.0 < value <= 150.0 { @for_percent += 1 } else if 0.0 < value <= 500.0 { @against += 1 }
}

pub fn UnitClues.add_all(edit self, others: UnitClues) {
  @for_percent += others.for_percent
  @against += others.against
}

fn UnitClues.is_doubtful(self) -> Bool { @against > 0 and @against >= @for_percent }
