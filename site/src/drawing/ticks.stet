// The marks along the time axis.
import time
import zone { LocalTime }
import ./viewport { Viewport }

pub data Tick { key hour: Size, label: Text }

// A label that began further across than this would be cut off.
const last_share = 0.92

// `calendar` has the local time of each of the season's hours.
pub fn ticks(calendar: [LocalTime], view: Viewport) -> List<Tick> {
  var found = List<Tick>()
  for hour in view.hour_at(0.0)..=view.hour_at(last_share) {
    at = calendar[hour]
    if F64(hour) >= view.from and is_marked(at, view.width / 24.0) {
      found.push(Tick { hour, label: label(at) })
    }
  }

  found
}

fn is_marked(at: LocalTime, days_in_view: F64) -> Bool {
  if days_in_view <= 1.2 { return at.time.hour % 3 == 0 }
  if days_in_view <= 2.4 { return at.time.hour % 6 == 0 }
  if days_in_view <= 4.5 { return at.time.hour % 12 == 0 }
  if at.time.hour != 0 { return false }
  day = at.date.day
  if days_in_view <= 9.0 { return true }
  if days_in_view <= 26.0 { return day % 3 == 1 and day < 30 }
  if days_in_view <= 62.0 { return day % 7 == 1 and day < 29 }
  if days_in_view <= 140.0 { return day == 1 or day == 15 }
  day == 1 and (days_in_view <= 280.0 or at.date.month % 2 == 1)
}

fn label(at: LocalTime) -> Text {
  if at.time.hour != 0 { return "{at.time.hour.zero_pad(2)}:00" }
  "{at.date.day} {time.month_names[at.date.month - 1].first_bytes(3)}"
}
