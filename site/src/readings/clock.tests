fn shown(text: Str, offset: UtcOffset? = none) -> Text {
  match read(text, offset)?.stamp {
    some(:once(moment)) => format("%F %H:%M", hour_of(moment))
    some(:twice(_, _)) => "twice"
    none => "none"
  }
}

expect shown("2026-07-14 13:59") == "2026-07-14 13:00"
expect shown("4.7.2026 08:10:30") == "2026-07-04 08:00"
expect shown("14.07.2026 13.30") == "2026-07-14 13:00"
expect shown("2026-07-14T22:30:00Z") == "2026-07-15 00:00"
expect shown("2026-01-14 22:30", offset: 0) == "2026-01-14 23:00"
expect shown("2026-10-25 02:30") == "twice"
expect shown("2026-03-29 02:30") == "none"
expect shown("2026-07-14") == "none"
expect shown("07/04/2026 13:00") == "none"
