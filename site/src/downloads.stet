// The files that the page offers.
import csv
import ./readings/season { Season }
import ./rules/outcome { Outcome }
import ./rules/probes { Reading }
import ./rules/tally { Span }
import ./words

// The offset tells apart the two hours that share a time when the clocks go back.
const time_pattern = "%Y-%m-%dT%H:%M%:z"

// A season with a column for each probe, in a form that can be loaded again.
pub fn readings_csv(season: Season) -> Text {
  first = season.hours[0]
  var out = csv.Writer.for_programs(',')
  out.write_cell("time")
  for probe in first.temperature { out.write_cell("temperature {words.metres(probe.depth)}") }
  for probe in first.oxygen { out.write_cell("oxygen {words.metres(probe.depth)}") }
  for index, hour in season.hours {
    out.end_row()
    out.write_cell(season.format(time_pattern, index))
    for probe in hour.temperature + hour.oxygen { out.write_cell(reading_text(probe.reading)) }
  }

  out.take_text()
}

fn reading_text(reading: Reading?) -> Text { (F64(reading else return "") / 100.0).to_fixed(2) }

// A row for each hour. A density is blank where there are fish and no water for them.
pub fn hours_csv(season: Season, outcome: Outcome, span: Span) -> Text {
  var out = csv.Writer.for_programs(',')
  out.write_row([
    "time", "verdict", "comfortable_m3", "in_doubt_m3", "least_kg_m3", "most_kg_m3", "fish",
    "mean_kg",
  ])
  for hour in span.from..span.to {
    (room, stock) = (outcome.rooms[hour], outcome.stocks[hour])
    out.write_row([
      season.format(time_pattern, hour),
      outcome.verdicts[hour].name,
      (F64(room.comfortable) / 1000.0).to_fixed(0),
      (F64(room.possible) / 1000.0).to_fixed(0),
      stock.density_in(room.at_most())?.to_fixed(1) else "",
      stock.density_in(room.comfortable)?.to_fixed(1) else "",
      "{stock.fish}",
      words.in_kilograms(stock.grams_each),
    ])
  }

  out.take_text()
}
