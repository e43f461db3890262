import test_tabs { css }
import ../helpers { open_small_farm, path_of, store_records, style_of, text_of }

with test_tabs

// These hours have 10 m, 4 m, 2 m to 10 m, and none of the net's 10 m.
const hours = ".w?X"

test "the volume is drawn against a scale of 12.5 m of net, and the fish need 5.03 m" {
  tab = open_small_farm(hours)
  expect path_of(tab, "#volume .known") == "M0 1000H0V200H1V680H2V840H3V1000H4V1000"
  expect path_of(tab, "#volume .doubt") == "M0 1000H0V200H1V680H2V200H3V1000H4V1000"
  expect path_of(tab, "#volume .limit") == "M0 598H4"
  expect text_of(tab, ".limit-key") == "needs 4,000 m³ | limit 25 kg/m³"
}

test "the crowding is drawn against 75 kg/m³, and no room at all fills the chart" {
  // The hours are at 12.57, at 31.42, and at anything from 12.57 to 62.83 kg/m³.
  tab = open_small_farm(hours)
  expect path_of(tab, "#crowding .known") == "M0 1000H0V833H1V582H2V833H3V0H4V1000"
  expect path_of(tab, "#crowding .doubt") == "M0 1000H0V833H1V582H2V163H3V0H4V1000"
}

test "the strip leaves undecided hours hatched" {
  tab = open_small_farm("..wW?X.")
  expect path_of(tab, "#verdicts .roomy") == "M0 0h2v1h-2zM6 0h1v1h-1z"
  expect path_of(tab, "#verdicts .crowded") == "M2 0h2v1h-2zM5 0h1v1h-1z"
}

test "each chart has a scale, whose numbers are at their heights" {
  tab = open_small_farm(hours)
  expect text_of(tab, "#volume .scale span") == "0 | 5k"
  expect style_of(tab, "#volume .scale span:nth-child(2)") == "bottom: 50.2%;"
  expect text_of(tab, "#crowding .scale span") == "0 | 25 | 50 | 75"
  expect style_of(tab, "#crowding .scale span:nth-child(2)") == "bottom: 33.3%;"
  expect path_of(tab, "#crowding .limit") == "M0 667H4"
}

test "the needs and the crowding follow the stock, down to nothing in an empty pen" {
  // The fish need 4,000, 16,000 and no m³, so the scale is 20,000. The last hour has no room.
  tab = open_small_farm(".".repeat(47) + "wX")
  store_records(tab, ["2026-07-01 25000 4", "2026-07-02 100000 4", "2026-07-03 0 4"])
  expect path_of(tab, "#volume .limit") == "M0 800H24V200H48V1000H49"
  expect text_of(tab, ".limit-key") == "needs up to 16,000 m³ | limit 25 kg/m³"

  // That's 12.57 kg/m³, then 50.27, and 125.7 in the warm hour.
  expect path_of(tab, "#crowding .known") == "M0 1000H0V833H24V330H47V0H48V1000H49V1000"
}
