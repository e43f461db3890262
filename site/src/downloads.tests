import ./readings/load { load }
import ./readings/reader_helpers { hour_at }
import ./readings/sample

test "the sample reads back from its own file, dead sensors and all" {
  summer = sample.summer()
  expect load(readings_csv(summer)) == load.Loaded { season: summer }
}

test "so does a season that runs through a change of the clocks" {
  first_hour = hour_at("2026-10-24T00:00:00+02:00")
  autumn = Season { first_hour, hours: sample.summer().hours[..48] }
  expect autumn.format("%F %H:%M", 47) == "2026-10-25 22:00"
  expect load(readings_csv(autumn)).season == autumn
}
