# Reviews

These describe the commits that they name. Bugs 1, 2, 6, 7 and 9, and the span in October's repeated
hour, have since been mended. README.md gives the other findings as limits.

## 9 January 2027, of commit 4ac6fd1

The built page was tried in Chromium. **The rules gave no wrong answer, but the file reader did.**

- An independent model agreed with the page on 60 generated farms (2,640 hours and 488 squeezes): the
  verdicts, volumes, stock, worst crowding, causes, nets and harvests. They had both layouts, dead probes,
  wide gaps, tapers, cold limits, stock records and both changes of the clocks.
- About 60 files were written by hand: joined, doubled, cut short, in other encodings and oddly named.
  A kept file was also changed and deleted on disk.
- Fields were tried at their edges, and so were pastes, changing and removing records, two tabs, a drag
  past the chart's edge, a new file during Play, and a screen of 360 px.
- A file of 29 MB, with 400 days, 80 probes and 4,800 squeezes, loaded in 7 s. A slider's step then took
  under 2 s.

### Bugs, worst first

Each has 75,000 fish of 4 kg, limits of 16 °C, 70% and 25 kg/m³, and a net with a ring of 100 m, a wall
of 20 m and no taper.

**1. Joined exports with different columns can be loaded, and a crowded hour is then called roomy.**
Save these two with a byte-order mark, as Excel's "CSV UTF-8" does, and join them with `cat`:

    time,temp 1m,temp 10m,temp 20m,o2 1m,o2 10m,o2 20m
    2026-07-01 10:00,12,12,12,90,90,90

    time,temp 10m,temp 20m,temp 30m,o2 10m,o2 20m,o2 30m
    2026-07-01 11:00,19,12,12,90,90,90

- Right: the file is refused, as README.md says, and as it is without the marks. Loaded alone, the
  second export's hour is crowded, with 4,536 m³.
- Seen: "The fish had room in every hour", with 12,016 m³ at 11:00. The second export's readings are
  shown at 1, 10 and 20 m. The only note is "Left out 1 row…", which a good join gets too.
- The same happens without the marks if the first export has no final line break, which also loses its
  last row, or if the second calls its time "Logged at". The page itself tells people to join their files.

**2. A sensor's number can be taken for its depth, with no note.**

    Tid;Temp 1 m;Temp 10 m;Temp 20 m;Oksygen 1 m;Oksygen 2 målt på 10 m;Oksygen 20 m
    01.07.2026 10:00;12;12;12;90;90;90

- Right: roomy, with 15,915 m³, as with "Oksygen 2 på 10 m". The name says "measured at 10 m".
- Seen: the probe is put at 2 m, and the hour is undecided, with 9,549 m³. "Oksygen 2 M3 10 m" does the
  same. With 40% at such a probe, the low oxygen is drawn around 2 m.

**3. An offset in the time column's name can be ignored, with no note.** Name the column
"Time (+00:00)", and give it `2026-07-01 10:00`.

- Right: 12:00, as with "Time (UTC+00:00)". README.md says that a column's name may give an offset.
- Seen: 10:00. "Time (UTC−03:00)", with a true minus sign, gives 12:00 where 15:00 is right.

**4. Stock records can drop out of reach.** Paste 26 records, set "Rows per page" to 10, and remove one.

- Right: all 25 can still be seen.
- Seen: 10 rows, with no way to the other 15. They are still in use, and reopening the dialog shows them.

**5. Mean weight refuses "4,140".**

- Right: 4.14 kg, which is README.md's own example, and is how the page writes a weight ("4.140 kg").
- Seen: "Enter a plain number such as 1.50, with at most 2 decimal places." Stock records take such numbers.

### For the owner to decide

Each of these was seen, and none gives a note. README.md doesn't mention the first four.

- **Of two columns for time or for depth, the first is used.** With "time exported" before "time", an
  hour at 12 °C and one at 19 °C became one roomy hour at 15.5 °C, on the day of the export. "depth of net"
  before "depth" merges all the sensors in the same way, and so does "temp (10m avg)" beside a depth.
- **The air is only known as "air" or "luft".** "Utetemperatur 2m" or "Outside temp 2m" at 24 °C is read
  as water, and made a roomy hour crowded.
- **A thermometer that fails to 0 is believed** for up to 47 hours, and with the box ticked its water
  also counts as cold. An hour with 0 °C and 60% at every sensor is roomy.
- **A quotation mark that opens a remark swallows the rows up to the next one.** Their hours are undecided.

README.md gives these as decided. Each can call an hour roomy that wasn't.

- **Two pens are averaged** if their column is "Merdnummer". Pens at 19 °C and 12 °C make one roomy pen.
- **A probe in a column that isn't recognised is absent, and not dead.** With 30% at 5 m, an hour is
  crowded under "o2 5m", undecided if the cell is blank, and roomy under "S5".
- **A last number that was cut off is believed.** 21.5 °C, cut to "2", turned a crowded hour roomy.
- **A mean hides a dip.** Readings of 90% and 50% in one hour are comfortable at 70%.
- **A stuck probe that flickers in its last digit is believed,** here for 200 hours.
- **A net or a harvest only answers for a squeeze's known hours.** After the named harvest of 10,344 fish,
  the undecided hour beside the squeeze was still undecided. The column says "Gone" all the same.

## 9 January 2027, a second review, of commit 6237f67

The code is the same, so the five bugs above are still open. The released page was tried in Chromium,
where the first review didn't look. **All five new bugs are in reading a file, and three can call an
hour roomy that isn't known to be.**

- About 45 more files were written by hand, with spaces after commas, columns that resemble a probe's,
  title lines, rows of units, other ways to write a time, and the years 0 and 9999.
- On 25 generated files of 400 hours, an independent model chose which values were stuck. Blanking those
  gave the same download each time. The sample, downloaded and loaded again, gave its own hours too.
- Nothing wrong came of touch on a phone, dark mode, four languages and time zones, pastes from the real
  clipboard, sorting and paging the squeezes, the overview's slider, or 1,200 random clicks, drags and keys.
- 5,000,000 fish of 20 kg in the largest net for 400 days didn't overflow. A file of 29 MB in which no
  time can be read was refused in 7 s.

### Bugs, worst first

They have the same fish, limits and net as those above.

**6. "DO20m" is put at 0 m if there's a space after each comma, and a crowded hour is called roomy.**

    time, Temp1m, Temp10m, Temp20m, DO1m, DO10m, DO15m, DO20m
    2026-07-01 10:00, 12, 12, 12, 90, 90, 70, 20

- Right: crowded, and comfortable at 0–15 m with 11,937 m³, as it is without the spaces.
- Seen: "The fish had room in every hour", at 0.7–16 m with 12,175 m³, and no note. The 20% from the
  bottom of the net is shown at the surface.
- " DO25m" is put at 5 m in the same way, and "Oxygen_DO20m" at 0 m even without the spaces.

**7. Another column is read as the oxygen when the real one is in mg/L, with no note.**

    Tid;Dybde;Temperatur;Oksygen (mg/l);Totalgassmetning (%)
    01.07.2026 10:00;1;12;3,5;101
    01.07.2026 10:00;10;12;3,5;101
    01.07.2026 10:00;20;12;3,5;101

- Right: the file is refused for its unit, as README.md says, and as it is without the last column. That
  one is total gas saturation. The oxygen, 3.5 mg/L, is about 40%, which leaves no room at all.
- Seen: "The fish had room in every hour", with 15,915 m³ and 101% oxygen at every depth.
- "DO sensor battery (%)" and "Oxygen alarm limit (%)" are read as the oxygen too.

**8. Oxygen in percent is taken for another unit if its name has a word such as "omgivelse" (ambient).**

    Tid;Temp 1 m;Temp 10 m;Temp 20 m;Oksygen 1 m (%);Oksygen 10 m (%);Oksygen 20 m (%);Oksygen omgivelse 5 m (%)
    01.07.2026 10:00;12;12;12;90;90;90;30

- Right: the last column is read, since it says oxygen, 5 m and %. With 30% there, the hour is crowded.
- Seen: roomy, with 15,915 m³. A note says that the column was left out, and asks for a name like
  "oxygen % 5 m".
- With a row for each depth, "Oksygen Molde (%)" has the file refused with "This page needs oxygen as
  percent saturation", while "Oksygen Bergen (%)" loads.

**9. Hours written as "04:00-05:00" are moved and spread apart, with no note.** Under
`time,temp 1m,temp 10m,temp 20m,o2 1m,o2 10m,o2 20m`, give four rows, from
`2026-07-01 04:00-05:00,12,12,12,40,40,40` to the same at `07:00-08:00`.

- Right: one squeeze from 04:00 to 08:00, or a refusal. One such row could be giving an offset from UTC,
  but no logger's offset grows by an hour in each row.
- Seen: four squeezes of one hour, at 11:00, 13:00, 15:00 and 17:00, with undecided hours between them.
  A whole day of such rows covers 45 hours.

**10. Two kinds of good file are refused, for a reason that isn't true of them.**

- Put the title line `Dato: 01.10.2026;Oksygenrapport` above `Tid;Dybde;Temperatur;Oksygen` and its rows.
  Right: it loads, as with `Dato: 01.10.2026;Rapport`. Seen: "It has no column for temperature."
- Under `timestamp,date,depth,temp,oxygen`, give rows such as `2026-07-01 10:00,2026-07-01,1,12,90`.
  Right: it loads, since each row has a whole time. Seen: "It has no row with a depth and a time such as
  2026-07-14 13:00."

### For the owner to decide

Each of these was seen.

- **A row of units under the names isn't read.** With "ft" under "depth", 20 ft is taken for 20 m. The
  only note is "Left out 1 row…". README.md says that a file in another unit is refused, but also that a
  unit is known by its column's name.
- **A "Time zone" column is ignored,** with no note. 10:00 with "UTC" beside it is shown as 10:00, not 12:00.
- **Midnight that is written as a bare date is left out,** with a note, though the other rows have times.
  So a squeeze of five days became five squeezes of "at least 23 hours", and the ranking means little.
- **Stock records can be lost with no question and no way back.** Pasting one line replaces them all, as
  README.md says, though "Remove all the records" asks first. And saving a record that was opened for
  changing before another tab changed it undoes that change: 70,000 fish went back to 90,000.
- **A squeeze's dates have no year or offset.** In a file of 400 days, two squeezes both read "11 Jul
  00:00 – 11 Jul 01:00". One in October's repeated hour reads "25 Oct 02:00 – 25 Oct 02:00".
