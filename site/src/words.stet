// How amounts and times are written on the page.
import time { Date }
import zone
import ./readings/clock
import ./readings/season { Season }
import ./rules/probes { layers_per_metre }
import ./rules/tally { Span }

pub fn metres(depth: Int) -> Text { "{in_metres(depth)} m" }

pub fn depths(top: Int, bottom: Int) -> Text { "{in_metres(top)}–{metres(bottom)}" }

fn in_metres(depth: Int) -> Text {
  (whole, tenths) = (depth / layers_per_metre, depth % layers_per_metre)
  if tenths == 0 { "{whole}" } else { "{whole}.{tenths}" }
}

pub fn hours(count: Int) -> Text {
  "{count.with_commas()} {if count == 1 { "hour" } else { "hours" }}"
}

// A length of time in days and hours.
pub fn duration(count: Int) -> Text {
  if count < 48 { return hours(count) }
  if count % 24 == 0 { "{count / 24} days" } else { "{count / 24} days {hours(count % 24)}" }
}

pub fn cubic_metres(litres: Int) -> Text { "{((litres + 500) / 1000).with_commas()} m³" }

pub fn in_kilograms(grams: Int) -> Text { "{grams / 1000}.{(grams % 1000).zero_pad(3)}" }

pub fn in_tonnes(grams: Int) -> Text { (F64(grams) / 1e6).to_fixed(1) }

// A sliver of water gives a figure that is huge and tells no more. This is the least that would be
// rounded to 1000.0.
const least_unwritten_density = 999.95

pub fn density(kilograms: F64?) -> Text {
  known = kilograms else return "no room"
  if known < least_unwritten_density { "{known.to_fixed(1)} kg/m³" } else { "over 1,000 kg/m³" }
}

pub fn date(day: Date) -> Text { zone.format("%-d %b %Y", day.start_of_day()) }

pub fn moment(season: Season, hour: Int) -> Text { season.format("%-d %b %H:%M", hour) }

// It ends when the span's last hour does.
pub fn period(season: Season, span: Span) -> Text {
  "{edge(season, span.from)} – {edge(season, span.to)}"
}

// CEST or CET tells October's two 02:00s apart.
fn edge(season: Season, hour: Int) -> Text {
  zone_name = if clock.is_repeated(season.first_hour + hour) {
    season.format(" %Z", hour)
  } else {
    ""
  }

  moment(season, hour) + zone_name
}

pub fn dates(season: Season) -> Text {
  last = season.hours.size - 1
  is_one_year = season.format("%Y", 0) == season.format("%Y", last)
  first_day = season.format(if is_one_year { "%-d %b" } else { "%-d %b %Y" }, 0)
  "{first_day} – {season.format("%-d %b %Y", last)}"
}

expect metres(240) == "24 m" and metres(5) == "0.5 m"
expect hours(1) == "1 hour" and hours(2928) == "2,928 hours"
expect [47, 48, 73].map(duration) == ["47 hours", "2 days", "3 days 1 hour"]
expect [some(999.94), some(999.95)].map(density) == ["999.9 kg/m³", "over 1,000 kg/m³"]
expect [some(24.96), some(1e6), none].map(density) == ["25.0 kg/m³", "over 1,000 kg/m³", "no room"]
