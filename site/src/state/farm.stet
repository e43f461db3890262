// The readings and the settings, and what follows from them in the net as it is.
import storage
import time { Date }
import ../readings/clock
import ../readings/sample
import ../readings/season { Season }
import ../records { Record, Records, censuses_of, with_record, without_date }
import ../rules/growth { stock_at }
import ../rules/net { Pen }
import ../rules/outcome { Outcome }
import ../rules/room { Stock }
import ../rules/squeezes
import ../rules/water { Column }
import ../settings { Draft, Settings, limits_of, net_of, stock_of }

pub var season = sample.summer()

live saved = storage.slot<Settings>("settings", Draft {})
live saved_records = storage.slot<Records>("stock", [])

pub live entered: Settings = @saved.value
pub live records: Records = @saved_records.value
pub live limits = limits_of(@entered)
live steady_stock = stock_of(@entered)
pub live shape = net_of(@entered)
pub live pen = Pen(@shape)

pub live calendar =
  List.filled_by(@season.hours.size, hour => clock.local(@season.first_hour + hour))

pub live columns = @season.hours.map(hour => Column(hour, @limits))
pub live stocks = stock_in_each_hour()
pub live outcome = Outcome(@columns, @pen, @stocks)
pub live ranked = squeezes.ranked(@outcome.verdicts)

// The first of the hours in which the fish weighed the most in all.
pub live heaviest_hour: Size = List
    .filled_by(@stocks.size, hour => hour)
    .min_by(hour => (-@stocks[hour].grams(), hour))
  else panic("a season has an hour")

pub live heaviest = @stocks[@heaviest_hour]

// How many hours are before the first record's date, or after the last one's.
pub live hours_beyond_records = if @records.first() is some(first)
    and @records.last() is some(last) {
  @calendar.count(hour => hour.date < first.date or hour.date > last.date)
} else {
  0
}

fn stock_in_each_hour() -> List<Stock> {
  if @records.is_empty() { return List.filled(@season.hours.size, @steady_stock) }
  censuses = censuses_of(@records, @steady_stock.grams_each)
  List.filled_by(@season.hours.size, hour => {
    stock_at(censuses, @season.first_hour + hour, @steady_stock.most_per_litre)
  })
}

pub fn set_season(loaded: Season) { @season = loaded }

// Returns what's wrong with the draft, in which case nothing changes.
pub fn enter(draft: Draft) -> Text? {
  if draft.problem() is some(problem) { return problem }
  @saved.set(draft)
  none
}

// If the record is refused, the one that it would have replaced stays.
pub fn save_record(record: Record, replacing: Date?) {
  @saved_records.change(it => it = with_record(without_date(it, replacing), record))
}

pub fn remove_record(date: Date) { @saved_records.change(it => it = without_date(it, date)) }

pub fn replace_records(all: Records) { @saved_records.set(all) }
