# Reviews

## 2027-01-07, at 73d9fdd
I ran both commands on 13,564 generated logs, from files and pipes, against the exact model in
test/odd_logs.py, with refusals added. They had stops, knocks, spans and bounces together, beats from
4 ns to years, and up to 45% of their gaps long. None panicked. All agreed but 25, whose beats came
from a sample and not the median, as in bug 1. By hand I tried the edges of each option, ten million
ticks in many shapes, a million spans, links, a full disk, the program's output as its input, and a
file that was cut short, padded with zeros, given twice, or cut or replaced while it was read.

### Bugs
**1. One brief stop, in a log with many missed ticks, can give a wrong beat and wrong figures.** This
is an hour with 40% of the ticks missed and one stop of half a second:

    pendulum invent --ticks 3600 --miss 0.4 --seed 98 |
      awk '{printf "%.6f\n", $1 + (NR > 1000 ? 0.5 : 0)}' | pendulum report

- **Right:** 1,245 of the 2,107 gaps are single beats, so the median gap is 1 s. By NOTES.md's rule
  the beat is 1.000395234 s, with 1,491 missed ticks and 1 stop, and the figure at 4 ticks is
  8.728e-06. Rule 4 says that missed ticks never make the clock look worse.
- **Seen:** exit 0, `one every 1.282951544 s`, 337 missed ticks and 722 stops. The figure at 4 ticks
  is 1.043e-01, and there's none past 8 ticks. `upsets` lists the false stops.

It's rare: of seeds 1 to 1,000, only 98 and 370 do it. The claim on the beat allows it.

**2. `invent` refuses some jitters of exactly a hundredth of the beat.** This one is slight.

    pendulum invent --ticks 3 --beat 820ms --jitter 8200us

- **Right:** three ticks. NOTES.md refuses only more than a hundredth, and `--beat 1s --jitter 10ms`
  is accepted.
- **Seen:** exit 2, `--jitter has to be from 0 to a hundredth of the beat`. Beats of 410ms, 570ms and
  1140ms do the same.

### For the owner to decide
These follow the rules as written, but could mislead. The figures are from `invent --ticks 1209600`,
whose clock shows 3.635e-09 at 4 h. Each report exits with 0.

- **An upset that moves only the tocks survives being left out.** With every other tick 40 ms late
  from the 600,001st on, 4 h shows 2.169e-07. `upsets` lists the jolt, but leaving it out changes
  nothing, and nor do two more rounds of that. Only the first tick after a span is checked for slip,
  and after this jolt that's always one that didn't move. Ending the span one tick later gives
  3.635e-09. Should rule 10 check the first two ticks?
- **Leaving out a listed jolt keeps its last tick's bounce** (NOTES.md's open question). With both
  edges logged 80 ms apart, one bad reading and `--debounce 100ms`, the unedited list makes a false
  stop, and 4 h shows 5.157e-09. Adding TIME to the span's end gives 3.635e-09.
- **A bounce whose tick wasn't logged is taken for the tick.** That also happens when a log of both
  edges begins between two of them, which gives 5.127e-09. `upsets` does list it.
- **A stop that ends near the beat passes for missed ticks.** One of 5.1 s gives 7.670e-07, and is
  listed as a jolt. One of 30.009 s gives 7.040e-08, and isn't listed.
- **A stop of a quarter to a half of a beat is averaged into the beat.** One of 0.4 s in an hour's log
  shows `one every 1.000105354 s`, which is nearly 10 seconds a day from the clock's rate.
- **A gap isn't checked against the rate after it.** If a 1 s clock turns 0.2% slow as 499 ticks
  begin to be missed, the report counts 500, and no stop.
- **A short log that's far out of beat can get a false stop.** The exact times `i + i % 2 * 0.2`, for
  i from 0 to 9 and 40 to 49, give `# stop from 9.2 to 40, slipped`, despite rule 8.
- **A sensor that misses every third tick gets its log refused,** and the message blames a real tick.
- **`upsets` doesn't say that it left out an unfinished last line,** so a jolt there isn't listed.

## 2027-01-07, at d3181f0
The review above went mostly by a model of the rules, so I went by clocks whose truth is known, and
by what that model leaves out. Both of its bugs are still there. I tried:
- Both commands, and leaving out the list, on 25 kinds of log with ten million ticks: other
  oscillators, daily and weekly swings, coarse times, lost tocks, and loggers that work in bursts.
- 250 million ticks (4.9 GB), up to the 52-week row and with damage on the last line.
- `invent` on 1,500 sets of options against exact arithmetic, and its jitter for eight seeds.
- The labels and bars of 2,966 reports, and five million bounces at delays from 4 ms to half a beat.
- One to four cores, the code for processors without AVX-512 (under valgrind), pipes that give a line
  at a time, partly read input, closed streams, odd file names and line endings, and repeated options.

Nothing panicked.

### Bugs
**3. A clock that's slightly out of beat gets a wrong beat and false stops, if its logger pauses
regularly.** This is a fortnight of an exact 1 s clock, 20 ms out of beat. The logger misses 2 ticks
after every 64, and once about 900:

    awk 'BEGIN { for (i = 0; i < 1209600; i++)
      if (i % 66 < 64 && (i < 600000 || i >= 600900)) printf "%.2f\n", i + i % 2 * 0.02 }' |
      pendulum report

- **Right:** a beat of 1 s, 37,526 missed ticks, no stop, and rows up to 3 days, as it gives with 0
  for 0.02. README.md says that a clock that's out of beat by less than a quarter gets its real beat.
  NOTES.md allows a false stop only in a short log of a clock that's far out of beat.
- **Seen:** exit 0, `one every 1.000317484 s`, which is 27 seconds a day slow. There's no row for
  3 days, and `upsets` lists `# stop from 599999.02 to 600900, off the beat`.

With `i % 600 < 10` as the whole condition and 0.01 for 0.02, the beat is 96 seconds a day slow. All
2,015 pauses become stops, and the rows end at 2 s and not 4 h. In both logs, the figures that are
shown stay right to about a thousandth. The beat is the mean that NOTES.md and the claims ask for, so
that rule and README.md's promise can't both stand.

### For the owner to decide
The figures are again from `invent --ticks 1209600`, and each report exits with 0.

- **A second `--leave-out` silently replaces the first,** whose file isn't even opened. With a knock
  of 0.1 s after tick 500,000, `--leave-out upsets.txt` gives 3.635e-09 at 4 h. Adding
  `--leave-out diary.txt` for a minute's winding gives 7.670e-07, and still says that ticks were left
  out. Should it use both files, or refuse?
- **A file of spans whose lines end in a bare CR is read as one line.** If that begins with a comment,
  or a span with a note, the rest are lost with no error. The same knock then gives 7.670e-07.
- **A sensor that loses the tocks for a while can cause a false jolt of twice that length.** With
  every other tick missed from the 600,001st to the 860,000th, the clock's ordinary drift is listed as
  one jolt of six days. Leaving it out costs 390,005 good ticks, and the rows for 2 and 3 days.
- **The last line blames too few ticks when stops are the cause.** With a half-second stop each day,
  it says that a log of 1,209,600 ticks `has too few ticks for intervals of 12 h or more`.
- **Two costs are above README.md's.** Ten million ticks logged 10 in every 60, with no stop, take
  3.2 s and 580 MB, for its second and 280 MB. Five million bounces of 100 ms take 185 MB, for its
  150 MB, which is still within the ticket's limit.
