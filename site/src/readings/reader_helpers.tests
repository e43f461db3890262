// What the reader's tests share. Each subject's are beside its module, with the page tests last.
import time
import ./load { load }

// Each hour's probes, as "depth:reading", with the temperatures first.
pub fn shown(text: Str) -> List<Text> {
  load(text).season.hours.map(hour => {
    (hour.temperature + hour.oxygen).map(probe => "{probe.depth}:{probe.reading else -1}").join(" ")
  })
}

pub fn refusal(text: Str) -> Text {
  _ = load(text) catch problem { return problem.reason }
  "none"
}

// The clock's number for the hour that starts at a time such as "2026-07-01T10:00:00+02:00".
pub fn hour_at(written: Str) -> Int {
  (time.parse(written) else panic("it's a time")).ms() / 1h.ms()
}

// One probe of each kind, with these cells in one hour.
pub fn one_hour(cells: [Text]) -> Text {
  "time,temp 1m,o2 % 1m\n" + cells.map(pair => "2026-07-01 10:00,{pair}\n").join("")
}
