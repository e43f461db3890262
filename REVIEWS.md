# Reviews

## 9 January 2027, of commit 4ac6fd1

The built page was tried in Chromium. **The rules gave no wrong answer, but the file reader did.**

- An independent model agreed with the page on 60 generated farms (2,640 hours and 488 squeezes): the
  verdicts, volumes, stock, worst crowding, causes, nets and harvests. They had both layouts, dead probes,
  wide gaps, tapers, cold limits, stock records and both changes of the clocks.
- About 60 files were written by hand: joined, doubled, cut short, in other encodings and oddly named.
  A kept file was also changed and deleted on disk.
- Fields were tried at their edges, and so were pastes, changing and removing records, two tabs, a drag
  past the chart's edge, a new file during Play, and a screen of 360 px.
- A file of 29 MB, with 400 days, 80 probes and 4,800 squeezes, loaded in 7 s. A slider's step then took
  under 2 s.

### Bugs, worst first

Each has 75,000 fish of 4 kg, limits of 16 °C, 70% and 25 kg/m³, and a net with a ring of 100 m, a wall
of 20 m and no taper.

**1. Joined exports with different columns can be loaded, and a crowded hour is then called roomy.**
Save these two with a byte-order mark, as Excel's "CSV UTF-8" does, and join them with `cat`:

    time,temp 1m,temp 10m,temp 20m,o2 1m,o2 10m,o2 20m
    2026-07-01 10:00,12,12,12,90,90,90

    time,temp 10m,temp 20m,temp 30m,o2 10m,o2 20m,o2 30m
    2026-07-01 11:00,19,12,12,90,90,90

- Right: the file is refused, as README.md says, and as it is without the marks. Loaded alone, the
  second export's hour is crowded, with 4,536 m³.
- Seen: "The fish had room in every hour", with 12,016 m³ at 11:00. The second export's readings are
  shown at 1, 10 and 20 m. The only note is "Left out 1 row…", which a good join gets too.
- The same happens without the marks if the first export has no final line break, which also loses its
  last row, or if the second calls its time "Logged at". The page itself tells people to join their files.

**2. A sensor's number can be taken for its depth, with no note.**

    Tid;Temp 1 m;Temp 10 m;Temp 20 m;Oksygen 1 m;Oksygen 2 målt på 10 m;Oksygen 20 m
    01.07.2026 10:00;12;12;12;90;90;90

- Right: roomy, with 15,915 m³, as with "Oksygen 2 på 10 m". The name says "measured at 10 m".
- Seen: the probe is put at 2 m, and the hour is undecided, with 9,549 m³. "Oksygen 2 M3 10 m" does the
  same. With 40% at such a probe, the low oxygen is drawn around 2 m.

**3. An offset in the time column's name can be ignored, with no note.** Name the column
"Time (+00:00)", and give it `2026-07-01 10:00`.

- Right: 12:00, as with "Time (UTC+00:00)". README.md says that a column's name may give an offset.
- Seen: 10:00. "Time (UTC−03:00)", with a true minus sign, gives 12:00 where 15:00 is right.

**4. Stock records can drop out of reach.** Paste 26 records, set "Rows per page" to 10, and remove one.

- Right: all 25 can still be seen.
- Seen: 10 rows, with no way to the other 15. They are still in use, and reopening the dialog shows them.

**5. Mean weight refuses "4,140".**

- Right: 4.14 kg, which is README.md's own example, and is how the page writes a weight ("4.140 kg").
- Seen: "Enter a plain number such as 1.50, with at most 2 decimal places." Stock records take such numbers.

### For the owner to decide

Each of these was seen, and none gives a note. README.md doesn't mention the first four.

- **Of two columns for time or for depth, the first is used.** With "time exported" before "time", an
  hour at 12 °C and one at 19 °C became one roomy hour at 15.5 °C, on the day of the export. "depth of net"
  before "depth" merges all the sensors in the same way, and so does "temp (10m avg)" beside a depth.
- **The air is only known as "air" or "luft".** "Utetemperatur 2m" or "Outside temp 2m" at 24 °C is read
  as water, and made a roomy hour crowded.
- **A thermometer that fails to 0 is believed** for up to 47 hours, and with the box ticked its water
  also counts as cold. An hour with 0 °C and 60% at every sensor is roomy.
- **A quotation mark that opens a remark swallows the rows up to the next one.** Their hours are undecided.

README.md gives these as decided. Each can call an hour roomy that wasn't.

- **Two pens are averaged** if their column is "Merdnummer". Pens at 19 °C and 12 °C make one roomy pen.
- **A probe in a column that isn't recognised is absent, and not dead.** With 30% at 5 m, an hour is
  crowded under "o2 5m", undecided if the cell is blank, and roomy under "S5".
- **A last number that was cut off is believed.** 21.5 °C, cut to "2", turned a crowded hour roomy.
- **A mean hides a dip.** Readings of 90% and 50% in one hour are comfortable at 70%.
- **A stuck probe that flickers in its last digit is believed,** here for 200 hours.
- **A net or a harvest only answers for a squeeze's known hours.** After the named harvest of 10,344 fish,
  the undecided hour beside the squeeze was still undecided. The column says "Gone" all the same.
