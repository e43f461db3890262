// The whole page, with files whose readings could be taken from the wrong column, depth or hour.
import test_tabs { css }
import ./helpers { figures, go_to_hour, open_deep_farm, page_refusal, room, text_of, usual_names }

with test_tabs

// Four crowded hours from 04:00 on 1 July, whose times end in these ways.
fn four_hours(endings: [Text]) -> Text {
  usual_names
    + List.filled_by(4, i => "\n2026-07-01 0{4 + i}:00{endings[i]},12,12,12,40,40,40").join("")
}

test "hours that are written as ranges are refused, and one offset behind UTC is read" {
  expect page_refusal(four_hours(["-05:00", "-06:00", "-07:00", "-08:00"]))
    .contains("each row needs one time and not a range")
  tab = open_deep_farm(four_hours(List.filled(4, "-05:00")))
  expect text_of(tab, ".row-link") == "1 Jul 11:00 – 1 Jul 15:00"
}

test "a span that starts or ends in October's repeated hour says which of the two it is" {
  set_time_limit(2m)
  tab = open_deep_farm(
    "{usual_names}\n2026-10-25T00:00Z,12,12,12,40,40,40\n2026-10-25T01:00Z,12,12,12,90,90,90"
  )
  expect text_of(tab, ".row-link") == "25 Oct 02:00 CEST – 25 Oct 02:00 CET"
  expect text_of(tab, "#selection header p") == "25 Oct 02:00 CEST – 25 Oct 03:00 · 2 hours"
  for width in [320, 390, 601, 801, 900, 1141, 1300] {
    tab.resize(width, 800)
    (table, section) =
      (tab.bounding_box(css(".squeezes table")), tab.bounding_box(css(".squeezes")))
    expect table.width <= section.width and not tab.overflows_horizontally(css("html"))
    expect not tab.overflows_horizontally(css("#selection header p"))
  }
}
