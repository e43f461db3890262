import ../downloads { readings_csv }
import ../rules/net { Pen }
import ../rules/outcome { Outcome }
import ../rules/room { Verdict }
import ../rules/squeezes
import ../rules/water { Column }
import ../settings { Draft, limits_of, net_of, stock_of }
import ./load { load }

fn verdicts_of(season: Season) -> List<Verdict> {
  usual = Draft {}
  columns = season.hours.map(hour => Column(hour, limits_of(usual)))
  Outcome(columns, Pen(net_of(usual)), List.filled(columns.size, stock_of(usual))).verdicts
}

test "the sample has squeezes to rank, and hours that can't be decided" {
  verdicts = verdicts_of(summer())
  expect squeezes.ranked(verdicts).size >= 5
  expect verdicts.has(:undecided) and verdicts.has(:roomy)
}

fn counts(season: Season) -> List<Int> {
  verdicts = verdicts_of(season)
  Verdict.all.map(kind => Int(verdicts.count(verdict => verdict == kind)))
}

test "a frozen thermometer turns none of the sample's crowded hours roomy" {
  var season = summer()
  expect counts(season) == [2056, 803, 69]
  expect counts(load(readings_csv(season)).season) == [2056, 803, 69]
  for edit hour in season.hours { hour.temperature[4] = Probe { depth: 100, reading: 1027 } }
  expect counts(load(readings_csv(season)).season) == [1487, 119, 1322]
}
