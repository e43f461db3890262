// The readings and the settings, and what follows from them in the net as it is.
import storage
import ../readings/clock
import ../readings/sample
import ../readings/season { Season }
import ../rules/net { Pen }
import ../rules/outcome { Outcome }
import ../rules/squeezes
import ../rules/water { Column }
import ../settings { Draft, Settings, limits_of, net_of, stock_of }

pub var season = sample.summer()

live saved = storage.slot<Settings>("settings", Draft {})

pub live entered: Settings = @saved.value
pub live limits = limits_of(@entered)
pub live stock = stock_of(@entered)
pub live shape = net_of(@entered)
pub live pen = Pen(@shape)

pub live calendar =
  List.filled_by(@season.hours.size, hour => clock.local(@season.first_hour + hour))

pub live columns = @season.hours.map(hour => Column(hour, @limits))
pub live stocks = List.filled(@season.hours.size, @stock)
pub live outcome = Outcome(@columns, @pen, @stocks)
pub live ranked = squeezes.ranked(@outcome.verdicts)

pub fn set_season(loaded: Season) { @season = loaded }

// Returns what's wrong with the draft, in which case nothing changes.
pub fn enter(draft: Draft) -> Text? {
  if draft.problem() is some(problem) { return problem }
  @saved.set(draft)
  none
}
