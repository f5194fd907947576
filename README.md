# pendulum

A pendulum can be steady from minute to minute and still wander over a month. This command shows a
clockmaker both. It reads a log of tick times, and reports their overlapping Allan deviation at a
few dozen intervals from seconds to weeks. It can also list the upsets in a log and leave them out,
drop a sensor's bounces, or invent a log to try.

## Making a report
These commands build the program, invent four months of ticks, and report on them. Run them from
this folder, and run the later examples in order after them.

    stet build -o tmp/pendulum
    tmp/pendulum invent > tmp/ticks.log
    tmp/pendulum report tmp/ticks.log

These are ten of that report's 33 rows:

    10,000,000 ticks over 16.53 weeks, one every 0.999992873 s.

    interval      ticks    samples  deviation     s/day  1e-09 log scale  1e-04
         1 s          1  9,999,998  3.463e-05  2.992031  ████████████████████
        10 s         10  9,999,980  3.464e-06  0.299286  ███████████████▋
       1 min         60  9,999,880  5.771e-07  0.049865  ████████████▏
      10 min        600  9,998,800  5.773e-08  0.004988  ███████▊
         1 h      3,600  9,992,800  9.641e-09  0.000833  ████▍
         4 h     14,400  9,971,200  3.636e-09  0.000314  ██▌
        12 h     43,200  9,913,600  8.223e-09  0.000710  ████
       1 day     86,400  9,827,200  1.637e-08  0.001415  █████▍
      1 week    604,804  8,790,392  1.146e-07  0.009900  █████████
     5 weeks  3,024,022  3,951,956  5.729e-07  0.049498  ████████████▏

    The log has too few ticks for intervals of 6 weeks or more.

The deviation is how much the clock's rate typically changes from one interval to the next, as a
fraction and in seconds a day. A shorter bar is steadier. Jitter averages away, so it makes the bars
shrink down the page, and drift makes them grow again. This clock is at its best over four hours.

## How a log is read
Each line has one tick's time in seconds, such as `12.345` or `1799193600.123456789`, from any
starting point. Times are kept to the nanosecond. Blank lines and lines that start with `#` are
skipped. So is one UTF-8 byte-order mark at the very start, though anywhere else outside a comment
it's damage. With no file, `report` reads standard input.

- **The beat** is half of the mean swing. A swing is any two single gaps in a row, and a gap is
  single if it's near the log's median gap.
- **Missed ticks** are counted and never filled in. The samples that need one are left out.
- **A stop** is a gap of more than 1,000 missed ticks (`--max-missed N`), or one that ends more than
  a quarter of a beat off the beat, or one of more than 10 that slips. No sample crosses a stop.
- **A gap's slip** is how far the tick that ends it is, early or late, from where the rate from B to
  A puts it. Of the ticks since the last stop that are an even number of beats before that tick, A
  is the latest. B is the latest that's at least as far again before A, or else the earliest. The
  gap is a stop if there aren't two such ticks, or if its slip is more than 10 ms
  (`--max-slip TIME`), or at least a quarter of a beat at that rate.
- **Damage** is a line that isn't a time, a time that isn't later than the last, or a tick less than
  three quarters of a beat after the last. The log is refused, and the message says where. If your
  sensor bounces, see `--debounce` below.
- **An interval is too long** unless the log runs for three of them without a stop, and gives it as
  many samples as it has ticks.

The exit code is 1 for a log that can't be used, 2 for a wrong option, a bad span or a file that
can't be read, and 3 if output was lost.

## Finding upsets and leaving them out
A clock that's wound or knocked, or a sensor that misreads, can spoil every figure. To see that,
invent a fortnight of ticks, and give a copy of it a bad reading, a knock and a stop:

    tmp/pendulum invent --ticks 1209600 > tmp/fortnight.log
    awk '{ late = 0.2 * (NR == 200001) - 0.1 * (NR > 500000) + 30.1 * (NR > 900000)
           printf "%.6f\n", $1 + late }' tmp/fortnight.log > tmp/upset.log

Then list the upsets, edit the list if you like, and report without them:

    tmp/pendulum upsets tmp/upset.log > tmp/upsets.txt
    tmp/pendulum report --leave-out tmp/upsets.txt tmp/upset.log

`upsets` has the same input, options and refusals as `report`. This is its list:

    199995.837282 200003.837209 jolt, 0.200046 s late
    499994.072992 500000.972955 jolt, 0.099959 s early
    # stop from 899994.583148 to 900025.683165, slipped

Leaving out those 17 ticks takes its 4 h figure from 7.767e-07 to 3.636e-09. With no upsets at all,
the same clock shows 3.635e-09.

- **A stop** has the ticks on either side, and the first reason that applies: `too long`,
  `off the beat`, `no rate` (it has no A and B) or `slipped`. It's a comment, since no sample crosses
  it anyway.
- **A jolt** is some jolted ticks, each at most 10 beats after the last, with no stop between. A tick
  is jolted if its slip, by its own A and B, is more than `--max-slip`. The jolt runs from the first
  one's B to the last one, or to that one's last bounce with `--debounce`. Its size is the first
  one's slip, rounded up to a microsecond.
- **A span** is a line of a `--leave-out` file: two times, the first no later than the second, and
  then any note, with spaces or tabs between. Add your own, such as `86400 86460 wound it`. They may
  overlap and come in any order. Blank lines and comments are skipped, as in a log. Give
  `--leave-out` again for another file, such as a diary, and the spans of all of them are used.
- **The ticks in a span,** its ends included, are treated as never logged, so a bounce there doesn't
  refuse the log. A line that isn't a time, or isn't later than the last, still does.
- **After a span,** even one that held no tick, two ticks are checked for slip: the first, and the
  first that's an odd number of beats after that one, unless a stop comes sooner. If one slips too
  far, or has no A and B, the gap just before it is a stop. So a bad reading costs a few samples,
  and a knock that moved the ticks or the tocks becomes a stop. `upsets --leave-out` shows which did.

## Dropping a sensor's bounces
A sensor may fire again just after a tick, or log both edges of every tick. `report` and `upsets`
both take `--debounce TIME` for that, along with their other options. Here every hundredth tick of
the fortnight bounces after 4 ms, which would get the log refused without it:

    awk '{ print }
         NR % 100 == 0 { printf "%.6f\n", $1 + 0.004 }' tmp/fortnight.log > tmp/bouncy.log
    tmp/pendulum report --debounce 20ms tmp/bouncy.log

A tick that comes less than TIME after the last tick kept is a bounce, and is dropped. Choose a TIME
that's a little more than your longest bounce. A bounce doesn't extend the wait: with `50ms`, of the
ticks 5, 5.03 and 5.06, only 5.03 is dropped. A time that's the same as the last one logged, or
earlier, is still damage.

Everything else goes by the ticks kept, so a bounce isn't a missed tick, and doesn't get its gap
checked for slip. That report says `Dropped 12,096 bounces.` `upsets` doesn't list them, but a
jolt ends at the last bounce dropped after its last tick. So you can leave out the list unedited.

The ticks in a span are left out first, and start no wait. So if a span of your own ends right at a
tick that may have bounced, add TIME to its end: with `20ms`, change `6 14` to `6 14.02`.

## Inventing a log
`invent --help` lists the options. This clock has some of everything:

    tmp/pendulum invent --beat 750ms --jitter 100us --drift 0.01 --miss 0.02 | tmp/pendulum report

This one gains at a constant rate, so every figure is zero. With most other gains, the rounding of
each time to a nanosecond shows, as less than 1e-09 at one second.

    tmp/pendulum invent --gain 8.64 --jitter 0s --drift 0 | tmp/pendulum report

## Limits
**The beat**
- A log with over half of its ticks missed at random is refused, though `invent --miss 0.6` will
  make one.
- A stop of a quarter to a half of a beat is averaged into the beat, though not into any sample.

**Stops and missed ticks**
- A stop of 10 missed ticks or fewer that ends near the beat passes for missed ticks, and so does a
  longer one that happens to end within the allowed slip. Its jump then spoils the figures. If you
  know of one, set `--max-missed` below that gap.
- A gap isn't checked against the rate after it. So it can be miscounted if the rate changes sharply
  within it, or is over 6% from its mean in a gap of 10 missed ticks or fewer.
- Jitter or rounding can look like a slip, so a noisy or coarse log may need a larger `--max-slip`.
- Each stop may cost the longest intervals, since one has to fit three times between two stops. With
  its upsets left out, the fortnight above loses its rows for 2 and 3 days.
- The report's last line blames too few ticks even when stops are the cause.

**Upsets and spans**
- An upset within the allowed slip isn't listed, and leaving it out by hand makes no stop, so it can
  still spoil the figures. Lower `--max-slip` for both commands to catch it. Too low a limit lists
  jitter as jolts.
- A tick isn't jolted if it has no A and B, as the first four of a log or after a stop don't.
- Tocks that are lost for days can be listed as a false jolt of twice that length.
- A file of spans whose lines end in a bare CR is read as one line.

**Bounces**
- A `--debounce` longer than the beat drops real ticks, and you may get no error: with `1.5s`, a
  clock that ticks every second is reported as ticking every two. One just under the beat can drop
  them too, if the clock jitters or is out of beat.
- A bounce is taken for a tick if the sensor missed its tick, or if a span ends between the two.
  That can spoil the figures, make a stop or get the log refused.
- Without `--debounce`, two edges a third of a beat apart can pass for a faster clock, if two short
  gaps ever come in a row.

**Inventing**
- `invent` refuses some jitters of exactly a hundredth of the beat, such as
  `--beat 820ms --jitter 8200us`.

## Time and memory
These are for a log of ten million lines, on four cores with AVX-512. `slow/load.py` times the first
three jobs.

| Job | Time | Memory |
|-|-|-|
| Invent the log | 75 ms | 10 MB |
| Report on it | 45 ms | 43 MB |
| Report on one that's logged to the microsecond | 36 ms | 32 MB |
| Report on a rougher log | 80 to 240 ms | up to 100 MB |
| Report on one with over a quarter of its ticks missed | up to 1 s | up to 280 MB |
| Report on one with a million stops, or gaps of over 31 missed ticks | up to 4 s | 400 bytes more for each |
| Run either command with 10,000 spans | 0.4 to 1.4 s | usually 100 to 210 MB |
| Do that with a million stops, or a rough log with 70% missed | up to 2 s | 340 to 570 MB |
| Run either command on five million ticks that each bounce once | 0.1 to 0.7 s | up to 200 MB |
| Refuse a damaged log | about 1 s or less | under 300 MB |

A report is quickest for a file whose lines all have the same number of places, and whose ticks keep
within a millisecond or so of an even beat for hours at a time. Any other log counts as rougher.

## What's proved
A prover has checked these for every log. It hasn't checked that the program always finishes, or
that it never halts with a panic. `stet prove --list-claims` prints the exact claims.

- **Reading.** Each time is read to the nearest nanosecond. A log whose lines are sound is refused
  just if it has fewer than three ticks, or one that comes too soon. A log that's refused gets no
  report and no list of upsets.
- **The beat** is worked out by the rule above. Suppose that a clock keeps one exact rate, in beat
  or out by under a quarter, and most of its gaps are one beat, with two in a row. Then any report
  on it goes by its real beat, to the nearest nanosecond, whichever ticks were missed.
- **Missed ticks and stops.** Each gap is counted or taken for a stop by the rules above, and no
  tick is lost, repeated or made up on the way. No sample crosses a stop.
- **The figures.** Every sample whose three ticks are there is taken once, and an interval gets a
  figure just if it isn't too long. If every gap is an exact number of the log's beats, every figure
  is exactly zero.
- **Upsets.** The list has exactly the stops that the report counts, and every jolted tick lies in a
  listed jolt.
- **Spans.** Just the ticks in a span are left out, and the two after it are checked for slip.
- **Bounces.** Just the bounces are dropped, so no two ticks that are kept are less than TIME apart.
  Leaving out the list unedited, with the same options, never turns a bounce into a tick. The counts
  of ticks kept, left out and dropped add up to the ticks that were read.

## What's only tested
- **The value of any other figure** is only tested, since it's worked out in floating point. The
  sums agree with a plain running sum to one part in 10^12. The figures also match NIST's published
  test case, and on ten million ticks, both theory and a sum in exact integers. A constant gain
  whose times have to be rounded shows only that rounding.
- **A clock that jitters or drifts** is tested to get its real beat, and the right count of beats in
  a long gap. So is that missed ticks don't make it look worse, and that a knock that's left out
  puts no jump in the figures.
- **Getting the input to the rules** is only tested. That covers the options, the files of spans, a
  byte-order mark, and putting the pieces of a file or a pipe together in order.
- **All of the printing** is only tested, and so are a stop's reason, a jolt's start and size, which
  jolted ticks are joined, and which way half a nanosecond of the beat is rounded. On 250 odd logs,
  the program prints what a separate one works out in exact numbers (test/odd_logs.py).
- **An invented log** is tested to have the jitter and drift that were asked for.
- **Speed and memory** are tested at ten million lines. Listing 10,000 upsets, leaving them out or
  dropping five million bounces has to take under three seconds and 300 MB, and a damaged log has to
  be refused in under 300 MB.

## Working on the code
Start at `analyze` in src/main.stet, and then read `Timing.of` in src/timing.stet. The lemmas are in
src/proofs/, the tests of whole commands are in src/commands/, and the scripts in test/ run the
built program. NOTES.md has the rules that must always hold. Check a change with these commands:

    stet prove --thorough
    stet test --thorough --scripts
