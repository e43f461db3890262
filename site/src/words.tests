import test_tabs { css }
import ./helpers { open_deep_farm, text_of, usual_names }
import ./readings/load { load }
import ./rules/water { Hour }

type Year = Int where 2000 <= it <= 2060

test "no two spans read alike, and only a time that happens twice has its zone" (year: Year) {
  // The clocks change on the last Sundays of March and October.
  first_hour = clock.first_hour_of(Date { year, month: each(3, 10), day: 25 })
  season = Season { first_hour, hours: List.filled(7 * 24, Hour { temperature: [], oxygen: [] }) }
  times = List.filled_by(7 * 24 + 1, hour => moment(season, hour))
  var seen = Set<Text>()
  for hour in 1..7 * 24 {
    ending = period(season, Span { from: 0, to: hour })
    starting = period(season, Span { from: hour, to: 7 * 24 })
    expect not seen.has(ending) and not seen.has(starting)
    seen.add(ending)
    seen.add(starting)
    zone_name = if times[hour] == times[hour + 1] {
      " CEST"
    } else if times[hour] == times[hour - 1] {
      " CET"
    } else {
      ""
    }

    expect ending == "{times[0]} – {times[hour]}{zone_name}"
    expect starting == "{times[hour]}{zone_name} – {times[7 * 24]}"
  }
}

test "a span can be written at either end of the calendar" {
  season = load("time,temp 1m,o2 1m\n{each("0000-01-01 00:00", "9999-12-31 23:00")},12,90").season
  expect not period(season, season.whole()).contains("CE")
}

test "a span that starts or ends in October's repeated hour says which of the two it is"
    with test_tabs {
  set_time_limit(2m)
  tab = open_deep_farm(
    "{usual_names}\n2026-10-25T00:00Z,12,12,12,40,40,40\n2026-10-25T01:00Z,12,12,12,90,90,90"
  )
  expect text_of(tab, ".row-link") == "25 Oct 02:00 CEST – 25 Oct 02:00 CET"
  expect text_of(tab, "#selection header p") == "25 Oct 02:00 CEST – 25 Oct 03:00 · 2 hours"
  for width in [320, 390, 601, 801, 900, 1141, 1300] {
    tab.resize(width, 800)
    (table, section) =
      (tab.bounding_box(css(".squeezes table")), tab.bounding_box(css(".squeezes")))
    expect table.width <= section.width and not tab.overflows_horizontally(css("html"))
    expect not tab.overflows_horizontally(css("#selection header p"))
  }
}
