import ../rules/net { Pen }
import ../rules/outcome { Outcome }
import ../rules/squeezes
import ../rules/water { Column }
import ../settings { Draft, limits_of, net_of, stock_of }

test "the sample has squeezes to rank, and hours that can't be decided" {
  usual = Draft {}
  columns = summer().hours.map(hour => Column(hour, limits_of(usual)))
  verdicts = Outcome(columns, Pen(net_of(usual)), stock_of(usual)).verdicts
  expect squeezes.ranked(verdicts).size >= 5
  expect verdicts.has(:undecided) and verdicts.has(:roomy)
}
