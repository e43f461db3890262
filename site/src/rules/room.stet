// How much room the fish had in an hour, and whether that was enough.
import ./net { Pen }
import ./water { Band, Column, Water }

// Litres inside the net. `possible` is unknown water that may have been comfortable.
pub data Room { comfortable: Int = 0, possible: Int = 0 } where comfortable >= 0 and possible >= 0

pub fn Room.at_most(self) -> Int { @comfortable + @possible }

pub fn measure(column: Column, pen: Pen) -> Room {
  Room {
    comfortable: column.bands.sum(band => litres_in_band(:comfortable, band, pen)),
    possible: column.bands.sum(band => litres_in_band(:unknown, band, pen)),
  }
}

pub fn litres_in_band(kind: Water, band: Band, pen: Pen) -> Int {
  if band.water == kind { pen.litres_between(band.top, band.bottom) } else { 0 }
}

// One hour's fish, and the most weight that should share a cubic metre. A kilogram in a cubic metre
// is a gram in a litre.
pub data Stock { fish: Int, grams_each: Int, most_per_litre: Int }
  where fish >= 0 and grams_each > 0 and most_per_litre > 0

pub fn Stock.grams(self) -> Int { @fish * @grams_each }

// The least water in which the fish aren't crowded.
pub fn Stock.litres_needed(self) -> Int { @grams().ceil_div(@most_per_litre) }

pub table Verdict | label: Str {
  roomy           | "Roomy"
  crowded         | "Crowded"
  undecided       | "Undecided"
}

pub fn judge(room: Room, stock: Stock) -> Verdict {
  // The verdict is never a guess. It holds however much of the unknown water was comfortable.
  claim every hidden in 0..=room.possible {
    is_over = stock.grams() > stock.most_per_litre * (room.comfortable + hidden)
    (result != :roomy or not is_over) and (result != :crowded or is_over)
  }

  // An hour is undecided just when the unknown water could tip it either way.
  claim (result == :undecided)
    == (stock.most_per_litre * room.comfortable
      < stock.grams()
      <= stock.most_per_litre * (room.comfortable + room.possible))

  claim if stock.fish == 0 { result == :roomy }

  needed = stock.litres_needed()
  if room.comfortable >= needed { return :roomy }
  if room.at_most() < needed { :crowded } else { :undecided }
}

// The exact fraction, so that no rounding decides which of two hours is worse.
pub data Crowding { grams: Int, litres: Int } where grams >= 0 and litres >= 0

pub fn Stock.crowding_in(self, litres: Int) -> Crowding { Crowding { grams: @grams(), litres } }

pub fn Stock.density_in(self, litres: Int) -> F64? { @crowding_in(litres).density() }

// Kilograms in a cubic metre, or none if there are fish and no water for them.
pub fn Crowding.density(self) -> F64? {
  if @grams == 0 { return 0.0 }
  if @litres == 0 { none } else { F64(@grams) / F64(@litres) }
}

pub fn Crowding.exceeds(self, other: Crowding) -> Bool {
  claim if @litres > 0 and other.litres > 0 {
    result == (@grams * other.litres > other.grams * @litres)
  }

  // An empty pen is the least crowded of all, even with no water. Fish with no water are the most.
  claim if @grams == 0 or other.grams == 0 { result == (@grams > 0) }
  claim if @grams > 0 and other.grams > 0 and (@litres == 0 or other.litres == 0) {
    result == (other.litres > 0)
  }

  if other.grams == 0 { return @grams > 0 }
  i128(@grams) * other.litres > i128(other.grams) * @litres
}
