# Reviews

Of the bugs below, 1, 2, 3, 5, 7 and 8 have since been mended, and so have the swipe that moved a
thumb and the file that borrowed a header. The file of bug 4 is now refused wherever it comes, as it
is alone. Of bug 6, only `WindForce` is mended, and README.md says that units can be misread.

## January 8, 2027, at commit 0954543

The built page was tried in Chromium, by mouse, keys and touch, in desktop and phone sizes.

- **The route and forgiving showed no bug.** 400 random sets of small records, limits, plans and
  switch settings all agreed with a separate search: the headline, each town's count, the itinerary,
  what plans and moves cost, the reason for no route, and the limits that are offered.
- **Also tried:** some 60 odd tables and files, odd town names, dates in the years 0 and 9999,
  replacing towns and getting them back, forgetting them, double clicks, two tabs, full storage,
  dragging thumbs to their ends, and 24 towns with up to 20 years each.
- **Not tried:** a real phone, a screen reader or another browser.

### Bugs, worst first

These use the opening ranges, with a shortest stay of 1. A file's header is `date,temp,wind,rain`.

**1. A column named in camel case can be read in place of the right one, so bad days are perfect.**
Paste `# A`, one of these headers, and its row.

| Header | Row | It reads | It should read |
|-|-|-|-|
| `date,temperatureMin,temperatureMax,windSpeed,precip` | `2026-01-01,20,34,10,0` | the low, 20 °C | the high, 34 °C |
| `date,TempLowF,TempHighF,WindAvgMPH,PrecipIn` | `2026-01-01,68,95,5,0` | the low, 68 °F | the high, 95 °F |
| `date,temp,wind,precipRate,precipTotal` | `2026-01-01,22,5,0.5,8` | the rate, 0.5 mm | the total, 8 mm |
| `date,temp,windBearing,windSpeed,rain` | `2026-01-01,22,10,60,0` | the bearing, as 10 km/h | the speed, 60 km/h |

Each should give "0 perfect days out of 1". README.md says that the page takes the day's high, or
rain's total, and passes over the wind's direction, and it does for `temperature_min`, `precip_rate`
and `wind_bearing`. Each gave "1 perfect day out of 1". The only sign is the column's name in the
dialog's small print.

**2. A dated line above a file's header becomes a day of weather, unless it's the first file.**
Add Oslo.csv and Bergen.csv. Each has the line `2027-01-08 09:30 export`, the header, and a row of
`22,5,0` for every date from 2025-07-01 to 2026-06-30.

It should give "365 perfect days out of 365", as Bergen.csv does alone, where that line is skipped.
It gave "184 perfect days out of 184", from July to December. She has to pick a calendar year, and
can't have her whole one.

If the files also have `# Source: X` above that line and `# Units: metric` below it, the towns should
still be Oslo and Bergen, since a file is one town, named after the file. They were Oslo,
"Source: X" and "Units: metric".

**3. A double click on a plan's ✕ removes two plans.** On the continent, add three plans to be in
Beleth: January 1 to 3, February 10 to 12, and March 22 to 24. Double-click the first one's ✕, or tap
it twice on a phone. February and March should be left, since she only chose January. Only March
was left, after a reload too, with no message and no way to undo it.

**4. A file whose name lists its columns is merged into the town before it.** Set 0 moves, and add
Oslo.csv with `2026-01-01,22,5,0` and then `Bergen (date, temp, wind, rain).csv` with
`2026-01-02,22,5,0`. That should be two towns and "1 perfect day out of 2", since each file is a town.
It gave one town, Oslo, and "2 perfect days out of 2". If their dates overlap and differ, it says
"Oslo already has different readings". Added alone, the second file is refused with "Which town is
this?".

### For the owner to decide

Each of these was seen, and could hurt a user, but may be what you want.

**Gaps that README.md names**

- A station's code of 99.9 for rain is a reading, so it makes a perfect day for Rainy read.
- A unit that the page doesn't know is taken for none. 21 under `wind (ft/s)` is 23 km/h, but is read
  as 21 km/h, and is perfect.
- A column is only guessed. `Time of max temp` is taken for the warmth if it comes before `Max temp`.
- `# checked` between pasted rows makes a town. A row that begins `# 1 Beach,` is dropped with no
  message.
- A comment that names the columns is a header. With `# date: ISO, temp: C, rain: mm, wind: km/h`
  under the real one, wind and rain change places, and a day with 15 mm is perfect.

**Others**

- Dates with dots are always read day first, though 3/9/2026 is refused. So an American's
  `1.1.2026` to `1.7.2026` become the first days of January to July.
- A file with no header takes the columns and units of the file before it. After a file in °F,
  Oslo's 22 is read as 22 °F.
- Adding many long files is slow. 24 files of 20 years took 44 seconds, though the same text is read
  in 4 when it's put in at once. 24 wide files of 5 years, with dates such as 01/01/2021, took 98
  seconds to finish, only to be refused.
- Nothing says that files are still being added, and **Chase this weather** works meanwhile. Pressed
  early, it planned with 12 of 24 towns. The rest were left in the dialog's text.
- Switching to °C turns "up to 0.01 in" into "up to 1 mm", four times as much. README.md says the
  nearest notch, which is "none at all".
- On a phone, tapping a day up to 70 pixels above the slim card opens the card over that day.

## January 8, 2027, second review, at commit 42215cc

The built page was tried in Chromium, where the first review hadn't looked. The code is the same, so
bugs 1 to 4 are still open, and the numbers go on from there.

- **These showed no bug:** typing a plan's dates by key, parting two thumbs that are together, ties
  between towns, sorting and downloading the itinerary, blocked storage, Back after another tab's
  changes, and windows down to 320 by 256. The example gave its continent's own route six times out of
  six. After an interrupted animation, both canvases were the same as after a reload. Over 1,100
  random actions in two tabs, with resizing and changes of towns, gave no crash.
- **Also tried:** some 55 more tables and files, swipes and double taps, and storage that's cut short.
- **Not tried:** a real phone, a screen reader or another browser. Touch was emulated.

### Bugs, worst first

Bugs 5 to 7 use the opening ranges, with a shortest stay of 1.

**5. A header that begins with `#` and lacks a measure is ignored, so its file gets the columns of
the file before.** Add these two files.

    Oslo.csv                  Bergen.csv
    # date,tmax,wind,rain     # date,t2m,rain,wind
    2026-01-01,5,30,9         2026-01-01,22,15,0

It should say "This header has no column for warmth", as it does without the `#`, since README.md says
that a header may begin with one. It accepted both files with no warning, and gave "1 perfect day out
of 1". Bergen's 15 mm of rain were shown as 15 km/h of wind, and 0 mm. The same happens with
`# date,tmax,rain,snow`, which has no wind at all. The dialog only tells how it read Oslo's header.

**6. A unit that the page knows is missed, so wet and windy days are perfect.** Paste `# A`, one of
these headers, and its row.

| Header | Row | It reads | It should |
|-|-|-|-|
| `date,temp,wind,precip_in_sum` | `2026-01-01,22,5,0.9` | 0.9 mm | read 0.9 inches, as under `precip_sum_in` |
| `date,temp,wind,Rain (in.) daily` | `2026-01-01,22,5,0.9` | 0.9 mm | read 0.9 inches, as under `Rain (in) daily` |
| `date,temp,windspeedmph,rain` | `2026-01-01,22,20,0` | 20 km/h | read 20 mph, which is 32 km/h |
| `date,temp,WindForce,rain` | `2026-01-01,22,9,0` | a severe gale, as 9 km/h | be refused, as `Wind Force` is |

README.md says that a column can name inches or mph, and that the Beaufort scale is refused. Each gave
"1 perfect day out of 1". The only sign is the unit in the dialog's small print.

**7. A harmless word in a column's name makes the low win over the high.** Paste these in the same
way. None is in camel case, as bug 1's are.

| Header | Row | It reads | It should read |
|-|-|-|-|
| `date,Min temp,Max temp (24 hours),wind,rain` | `2026-01-01,22,35,6,0` | 22 °C | 35 °C |
| `date,temp,wind,Rain rate,Rain (24 hours)` | `2026-01-01,22,6,0.5,8` | 0.5 mm | 8 mm |
| `date,temp,Min wind,Max wind (10 min mean),rain` | `2026-01-01,22,5,60,0` | 5 km/h | 60 km/h |
| `date,Minneapolis temp min,Minneapolis temp max,wind,rain` | `2026-01-01,22,35,6,0` | 22 °C | 35 °C |

Each should give "0 perfect days out of 1", since README.md says that it takes the day's high, or
rain's total. It does with `Max temp (24 h)`, a plain `Max wind`, or Oslo for Minneapolis. Each gave
"1 perfect day out of 1".

**8. On a phone, scrolling the page picks a day and stops the tour.** Open the continent at 390 by
780, and swipe up from the point (200, 450), which is on the ribbons, to see the lower ones.

The card should stay slim, since the ticket wants it so until a day is picked, and she only scrolled.
It grew from 46 to 126 pixels and told of Beleth on July 7. So her first scroll brings back the card
that the ticket complained of.

Or press **Travel the year**, and swipe up on the ribbons to reach the map, which is off the screen.
The tour should go on, since README.md says that the map follows it. It stopped, and the card jumped
from January to July 7. The tour can only start again from the first day.

### For the owner to decide

- On a phone, an upward swipe that begins on a slider in the strip both scrolls and moves a thumb.
  From (80, 758) at 390 by 780, "18 to 26 °C" became "-1 to 26 °C" and was saved, and the headline went
  from 269 to 333. The browser's own sliders, for the limits, do the same.
- A double tap on **Chase this weather** lands on the slider beneath it. At 390 by 664, and four of
  five other sizes, it changed her range of warmth.
- Valid CSV is refused if a quoted cell has a line break, even in an unused column of notes. So are
  spreadsheet cells with an inch mark, such as `2" of snow left`. The message doesn't mention quotes,
  and says "If it's a town's name, put # before it".
- A dated line below a file's rows, such as `2026-11-08 exported`, becomes a day of weather, even in
  the first file. It made one day's records 312 days long. See bug 2.
- A `station` column overrules titles and files' names. `# Oslo` and `# Bergen`, each with a station
  called Airport, become one town if their dates differ.
- **Forget my towns** keeps the year and the units that she chose for them. After 2024 and °F, new
  records from December 30, 2024 to the end of 2025 were offered as two days, in °F.
- Files with no extension lose the end of their names, so `St. Louis` and `St. Paul` become one town,
  "St".
