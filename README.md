# pendulum

Reads a pendulum's logged tick times, and shows its overlapping Allan deviation at a few dozen
intervals from seconds to weeks. It can also list the upsets in a log and leave them out, drop a
sensor's bounces, or invent a log to try.

    stet build -o tmp/pendulum
    tmp/pendulum invent > tmp/ticks.log
    tmp/pendulum report tmp/ticks.log

These are ten of that report's 33 rows:

    10,000,000 ticks over 16.53 weeks, one every 0.999992873 s.

    interval      ticks    samples  deviation     s/day  1e-09 log scale  1e-04
         1 s          1  9,999,998  3.463e-05  2.992031  ████████████████████
        10 s         10  9,999,980  3.464e-06  0.299286  ███████████████▋
       1 min         60  9,999,880  5.771e-07  0.049865  ████████████▏
      10 min        600  9,998,800  5.773e-08  0.004988  ███████▊
         1 h      3,600  9,992,800  9.641e-09  0.000833  ████▍
         4 h     14,400  9,971,200  3.636e-09  0.000314  ██▌
        12 h     43,200  9,913,600  8.223e-09  0.000710  ████
       1 day     86,400  9,827,200  1.637e-08  0.001415  █████▍
      1 week    604,804  8,790,392  1.146e-07  0.009900  █████████
     5 weeks  3,024,022  3,951,956  5.729e-07  0.049498  ████████████▏

    The log has too few ticks for intervals of 6 weeks or more.

The deviation is how much the clock's rate typically changes from one interval to the next, as a
fraction and in seconds a day. A shorter bar is steadier. Jitter averages away, so it makes the bars
shrink down the page, and drift makes them grow again. This clock is at its best over four hours.

On four cores with AVX-512, a report on ten million ticks takes about 45 ms and 43 MB, or 36 ms and
32 MB if they're logged to the microsecond. Inventing them takes about 75 ms and 10 MB.
`slow/load.py` times those. It's quickest for a file whose lines all have the same number of places,
and whose ticks keep within a millisecond or so of an even beat for hours at a time. Other logs take
80 to 240 ms and up to 100 MB, or up to a second and 280 MB if over a quarter of the ticks were
missed. Each stop, or gap of over 31 missed ticks, takes about 400 bytes more, and a million of them
take up to 3.5 s. A damaged log of that size is refused in about a second or less, and under 300 MB.

## The log
Each line has one tick's time in seconds, such as `12.345` or `1799193600.123456789`, from any
starting point. Times are kept to the nanosecond. Blank lines and lines that start with `#` are
skipped. So is one UTF-8 byte-order mark at the very start, though anywhere else outside a comment
it's damage. With no file, `report` reads standard input.

- **The beat** is half of the mean swing. A swing is any two single gaps in a row, and a gap is
  single if it's near the log's median gap.
- **Missed ticks** are counted and never filled in. The samples that need one are left out.
- **A stop** is a gap of more than 1,000 missed ticks (`--max-missed N`), or one that ends more than
  a quarter of a beat off the beat, or one of more than 10 that slips. No sample crosses a stop.
- **A gap's slip** is how far the tick that ends it is, early or late, from where the rate from B to
  A puts it. Of the ticks since the last stop that are an even number of beats before that tick, A
  is the latest. B is the latest that's at least as far again before A, or else the earliest. The
  gap is a stop if there aren't two such ticks, or if its slip is more than 10 ms
  (`--max-slip TIME`), or at least a quarter of a beat at that rate.
- **Damage** is a line that isn't a time, a time that isn't later than the last, or a tick less than
  three quarters of a beat after the last. The log is refused, and the message says where. If your
  sensor bounces, see `--debounce` below.
- **An interval is too long** unless the log runs for three of them without a stop, and gives it as
  many samples as it has ticks.

A log can't always tell a stop from missed ticks. A stop of 10 missed ticks or fewer that ends near
the beat, or a longer one that happens to end within the allowed slip, still passes for missed
ticks, and its jump spoils the figures. If you know of one, set `--max-missed` below that gap. And
jitter or rounding can look like a slip, so a noisy or coarse log may need a larger `--max-slip`.

The exit code is 1 for a log that can't be used, 2 for a wrong option, a bad span or a file that
can't be read, and 3 if output was lost.

## Finding upsets and leaving them out
A clock that's wound or knocked, or a sensor that misreads, can spoil every figure. List the upsets,
edit the list, and report without them:

    tmp/pendulum upsets ticks.log > upsets.txt
    tmp/pendulum report --leave-out upsets.txt ticks.log

`upsets` has the same input, options and refusals as `report`. This fortnight had a bad reading, a
knock and a stop:

    199995.837281 200003.837208 jolt, 0.200046 s late
    499994.072991 500000.972955 jolt, 0.099959 s early
    # stop from 899994.583148 to 900025.683165, slipped

Leaving out those 17 ticks takes its 4 h figure from 7.767e-07 to 3.636e-09. With no upsets at all,
the same clock shows 3.635e-09.

- **A stop** has the ticks on either side, and the first reason that applies: `too long`,
  `off the beat`, `no rate` (it has no A and B) or `slipped`. It's a comment, since no sample crosses
  it anyway.
- **A jolt** is some jolted ticks, each at most 10 beats after the last, with no stop between. A tick
  is jolted if its slip, by its own A and B, is more than `--max-slip`. The jolt runs from the first
  one's B to the last one, or to that one's last bounce with `--debounce`. Its size is the first
  one's slip, rounded up to a microsecond.
- **A span** is a line of a `--leave-out` file: two times, the first no later than the second, and
  then any note, with spaces or tabs between. Add your own, such as `86400 86460 wound it`. They may
  overlap and come in any order. Blank lines and comments are skipped, as in a log. Give
  `--leave-out` again for another file, such as a diary, and the spans of all of them are used.
- **The ticks in a span,** its ends included, are treated as never logged, so a bounce there doesn't
  refuse the log. A line that isn't a time, or isn't later than the last, still does.
- **After a span,** even one that held no tick, two ticks are checked for slip: the first, and the
  first that's an odd number of beats after that one, unless a stop comes sooner. If one slips too
  far, or has no A and B, the gap just before it is a stop. So a bad reading costs a few samples,
  and a knock that moved the ticks or the tocks becomes a stop. `upsets --leave-out` shows which did.

This has its limits:
- An upset within the allowed slip isn't listed, and leaving it out by hand makes no stop, so it can
  still spoil the figures. Lower `--max-slip` for both commands to catch it. Too low a limit lists
  jitter as jolts.
- Nor is a tick jolted if it has no A and B, as the first four of a log or after a stop don't.
- Each new stop may cost the longest intervals, since one has to fit three times between two stops.
  The fortnight above loses its rows for 2 and 3 days.

With ten million ticks and 10,000 spans, either command takes 0.4 to 1.4 s, and usually 100 to
210 MB. A log that's costly without spans still is: one with a million stops, or a rough one with 70%
of its ticks missed, takes up to 2 s and 340 to 570 MB.

## Dropping a sensor's bounces
A sensor may fire again just after a tick, or log both edges of every tick. `report` and `upsets`
both take `--debounce TIME` for that, along with their other options:

    tmp/pendulum report --debounce 20ms ticks.log

A tick that comes less than TIME after the last tick kept is a bounce, and is dropped. A bounce
doesn't extend the wait: with `50ms`, of the ticks 5, 5.03 and 5.06, only 5.03 is dropped. Everything
else goes by the ticks kept, so a bounce isn't a missed tick, and doesn't get its gap checked for
slip. The report has a line such as `Dropped 3 bounces.`, and `upsets` doesn't list them, but a
jolt ends at the last bounce dropped after its last tick. So you can leave out the list unedited.

- **A TIME longer than the beat drops real ticks,** and you may get no error: with `1.5s`, a clock
  that ticks every second is reported as ticking every two. A TIME just under the beat can drop
  them too, if the clock jitters or is out of beat. Choose a little more than your longest bounce.
- **End a span of your own after its last tick's bounce.** The ticks in a span are left out first,
  and start no wait, so a bounce just past its end is kept as a tick. That can spoil the figures, make
  a stop or get the log refused. If it ends right at a tick that may have bounced, add TIME: with
  `20ms`, change `6 14` to `6 14.02`.
- If the sensor misses a tick but logs its bounce, the bounce is taken for the tick.
- A time that's the same as the last one logged, or earlier, is still damage.

With five million ticks that each bounce once, either command takes 0.1 to 0.7 s and up to 200 MB.

## Inventing a log
`invent --help` lists the options. This clock has some of everything:

    tmp/pendulum invent --beat 750ms --jitter 100us --drift 0.01 --miss 0.02 | tmp/pendulum report

This one gains at a constant rate, so every figure is zero. With most other gains, the rounding of
each time to a nanosecond shows, as less than 1e-09 at one second.

    tmp/pendulum invent --gain 8.64 --jitter 0s --drift 0 | tmp/pendulum report

## What's proved
These hold for every log, on any run that ends without a panic. `stet prove --list-claims` prints
the claims themselves, and their lemmas are in src/proofs/.

Two jobs around these rules are only tested. One is reading the options and the files of spans, and
handing them to the rules. The other is all of the printing, such as which count goes on which line.

**Reading**
- A time is accepted just if it's written as above and is in range, and is read to the nearest
  nanosecond.
- Reading many lines at once gives the ticks, or the damage and its line, that reading them one by
  one does. So does cutting the log into pieces of whole lines and adding those in order.
- Each piece of a large file has just the lines that begin in it, if nobody changes them meanwhile.
- The times in an accepted log always rise, and storing them loses or changes none.
- A log that's refused gets no report, and no list of upsets.

That all the pieces are added, in order, is only tested. So are cutting up a pipe or a small file,
and skipping a byte-order mark.

**Counting the beats**
- However long a log is, its single gaps are those near its true median, or near a long gap if short
  and long ones take turns. Its beat is half of their mean swing, or their mean if there's no swing,
  to the nearest nanosecond. Which way a half is rounded is only tested.
- Suppose that a clock keeps one exact rate, in beat or out by under a quarter, and most of its gaps
  are single, with two in a row. Then it gets its real beat, to the nearest nanosecond, whichever
  ticks were missed. And its log is accepted, if that beat is a whole number of nanoseconds.
- Suppose that a log has some single beats, and its other gaps are two beats or more, all give or
  take an eighth. If it's accepted, its beat comes from just its single beats, however many ticks
  were missed. And it is accepted if those are more than half of its gaps, with two in a row.
  For other logs, the beat isn't proved to be the clock's.
- By the log's beat, each gap is counted or taken for a stop by the rule above, however the log was
  cut into pieces. No tick is lost, repeated or made up.
- A log whose lines are sound is refused just if it has fewer than three ticks or a stray one, and
  the first stray one is named.
- Every gap of more than 10 missed ticks that slips by more than `--max-slip` is a stop.
- If a clock has kept one exact rate since its last stop, in beat or not, and a gap's beats are
  counted right, its slip is just what the clock was set forward or back by, if anything.
- A gap is never given the wrong number of beats, unless the clock gained or lost three quarters of
  a beat in it against the log's beat. Even then, a count of more than 10 missed ticks is right if
  the clock kept one exact rate, in beat, from its last stop to the end of the gap. With jitter, a
  rate that changes slowly or a clock that's out of beat, that's only tested. A sudden change of
  rate within a gap can still be miscounted.

**Upsets and spans**
- Just the ticks that are in a span are left out, however the spans overlap or are ordered, and the
  count of them is right. What's proved of the beats and the figures then goes by the ticks kept.
- After a span, the first tick and the first that's an odd number of beats after that one each have a
  stop just before them if they slip by more than `--max-slip`, or have no A and B, unless a stop
  comes sooner. That the figures then show no jump is only tested.
- The list has exactly the stops that the report counts, each with the ticks on either side.
- Every jolted tick lies in a listed jolt, and every listed jolt ends at a jolted tick, or at its
  last bounce.
- A clock that keeps one exact rate between stops has no jolted tick, in beat or not, if its beats
  were counted right.

A stop's reason, a jolt's start and size, and which jolted ticks are joined are only tested.

**Bounces**
- Of the ticks outside the spans, just the bounces are dropped, by the rule above. A tick with no
  other in the TIME before it is never dropped.
- With `--debounce`, no two of the ticks that either command goes by are less than TIME apart.
- Leaving out the list unedited, with the same options, keeps just the ticks outside its jolts that
  were kept before. So it never turns a bounce into a tick.
- The report's counts of ticks kept, left out and dropped add up to the ticks that were read.

**The figures**
- For each interval, every sample whose three ticks are there is taken once, none crosses a stop,
  and the count of them is right.
- Each second difference is exact, and so is the sum of each batch of packed ones, though the vector
  arithmetic wraps.
- An interval gets a figure just if it isn't too long, as above. Whatever was missed, a log that has
  a figure lasts more than twice the interval, less a beat.
- If every gap is an exact number of the log's beats, or is a stop that's `too long` or
  `off the beat`, every figure is exactly zero, whenever the log starts. With other kinds of stop,
  that's only tested.
- A log of three or more evenly spaced ticks is accepted, and that spacing is its beat.
- Each round time becomes the nearest even number of ticks, or a single tick.

A figure is proved to be zero if all of its samples are. Otherwise its value is only tested, since
the squares are added up and the deviation is worked out in floating point.

## What's only tested
- The sums agree with a plain running sum to one part in 10^12, on generated logs with missed ticks,
  however their times are packed. The figures also match NIST's published test case, and on ten
  million ticks, both theory and a sum in exact integers.
- On 250 odd logs, the built program prints the counts, the beat, the intervals, the figures and
  the upsets that a separate program works out in exact numbers, with and without spans left out
  (test/odd_logs.py). With other ticks in those spans, the figures are the same to the last digit.
  So are they when bounces are added and then dropped, and only the jolts' ends move.
- Several files of spans work as one, and a bad one is named, whichever it is.
- Listing 10,000 upsets in ten million ticks, or leaving them out, takes under three seconds and
  300 MB. So does dropping five million bounces, with or without upsets (test/many_upsets.py).
- A file that's read on several cores, or through a pipe, gives what reading it whole does, and a
  damaged one is refused at the right line.
- A jittery clock that's out of beat by less than a quarter gets its real beat. One that's further
  out is refused, and so is a log that has every tick twice, without `--debounce`.
- Damaged logs of ten million lines, of several kinds, are refused in under 300 MB, from a file or a
  pipe, and with 10,000 spans (test/refusals.py).
- A constant gain whose times have to be rounded shows only that rounding.
- Missing 999 ticks in a row doesn't make a clock look worse, though its rate drifts up to 200
  seconds a day from its mean.
- An invented log has the jitter and drift that were asked for. Nothing is proved of `invent`.
- Ordinary logs are read and summed by the quick code. The proofs would let it leave them all to the
  slow code.

It isn't proved that the program ends, or that it never panics. Overflows and indexes that aren't
proved safe are checked as it runs.
