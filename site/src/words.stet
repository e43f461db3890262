// How amounts and times are written on the page.
import ./readings/season { Season }
import ./rules/probes { layers_per_metre }

pub fn metres(depth: Int) -> Text {
  (whole, tenths) = (depth / layers_per_metre, depth % layers_per_metre)
  if tenths == 0 { "{whole} m" } else { "{whole}.{tenths} m" }
}

pub fn hours(count: Int) -> Text {
  "{count.with_commas()} {if count == 1 { "hour" } else { "hours" }}"
}

pub fn moment(season: Season, hour: Int) -> Text { season.format("%-d %b %H:%M", hour) }

pub fn dates(season: Season) -> Text {
  last = season.hours.size - 1
  is_one_year = season.format("%Y", 0) == season.format("%Y", last)
  first_day = season.format(if is_one_year { "%-d %b" } else { "%-d %b %Y" }, 0)
  "{first_day} – {season.format("%-d %b %Y", last)}"
}

expect metres(240) == "24 m" and metres(5) == "0.5 m"
expect hours(1) == "1 hour" and hours(2928) == "2,928 hours"
