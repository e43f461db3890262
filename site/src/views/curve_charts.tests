import test_tabs { css }
import ../helpers { open_small_farm, path_of, text_of }

with test_tabs

// These hours have 10 m, 4 m, 2 m to 10 m, and none of the net's 10 m.
const hours = ".w?X"

test "the volume is drawn against a scale of 12.5 m of net, and the fish need 5.03 m" {
  tab = open_small_farm(hours)
  expect path_of(tab, "#volume .known") == "M0 1000H0V200H1V680H2V840H3V1000H4V1000"
  expect path_of(tab, "#volume .doubt") == "M0 1000H0V200H1V680H2V200H3V1000H4V1000"
  expect tab.attribute(css("#volume .limit"), "style") == "bottom: 40.2%;"
  expect text_of(tab, ".limit-key") == "needs 4,000 m³ | limit 25 kg/m³"
}

test "the crowding is drawn against 75 kg/m³, and no room at all fills the chart" {
  // The hours are at 12.57, at 31.42, and at anything from 12.57 to 62.83 kg/m³.
  tab = open_small_farm(hours)
  expect path_of(tab, "#crowding .known") == "M0 1000H0V833H1V582H2V833H3V0H4V1000"
  expect path_of(tab, "#crowding .doubt") == "M0 1000H0V833H1V582H2V163H3V0H4V1000"
}

test "the strip leaves undecided hours hatched" {
  tab = open_small_farm("..wW?X.")
  expect path_of(tab, "#verdicts .roomy") == "M0 0h2v1h-2zM6 0h1v1h-1z"
  expect path_of(tab, "#verdicts .crowded") == "M2 0h2v1h-2zM5 0h1v1h-1z"
}
