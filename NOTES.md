# Notes

## Open questions about the spec
- **Should a short stop be told from missed ticks more strictly?** A clock that's stopped for under
  1,000 beats restarts within a quarter of a beat about half of the time, and then the jump is taken
  for its own error. One stop of 30.1 s in a week made a good clock's one-day figure 1,300 times
  worse, and the report only said "Skipped 30 missed ticks". `--max-missed` avoids it. We could take
  a gap for a stop when it's far more off the beat than the log's jitter explains, but that would
  also hide a real disturbance.
- **Should a gap be checked against the rate after it too?** Rule 4 can still break in two ways: if
  the rate in a gap of 1,000 ticks is 65 seconds a day from both its mean and its value just before,
  or if it's over 2% from its mean during a gap of 31 or fewer. Such a change shows in the figures
  anyway. Checking both sides would take more gaps for stops.
- **Should a log with half of its ticks missed get a report?** Today it's refused for a stray tick,
  though `invent --miss 0.6` will make one. An option that gives the beat would let it be read.
- **May a log begin with a byte-order mark?** Some Windows programs write one. Today line 1 is then
  refused as not being a time, though it looks like one.
- **When is an interval too long for the log?** The formula can give a number from two intervals'
  worth of ticks, but it then rests on a single sample. We ask for as many samples as the interval
  has ticks, which in a log with no gaps means three intervals' worth.
- **Is "gains at a perfectly constant rate" a steady gain, or a steadily growing one?** We take it
  as so many seconds a day, every day. A rate that itself changes is drift, which is shown and not
  removed.

## Rules that must always hold
1. Each figure is the one that a plain running sum gives, apart from rounding.
2. A clock that gains at a constant rate shows zero deviation, to within rounding, however long it
   runs and whenever its log starts.
3. An interval that's too long for my log is never given a figure.
4. A tick that my sensor missed is never made up, and never makes my clock look worse.
5. A damaged log is refused, with the place of the damage. It never gets a report.
6. An invented log has the jitter and drift that I asked for.

## Other rules
- A last line with no line ending is left out, and the report says so, since a logger may have
  written only part of it.
- A time is from 0 to 9,000,000,000 seconds, with no sign or exponent. Places past the ninth are
  rounded. A log needs three ticks.
- The beat is the mean of the gaps that are between 0.6 and 1.5 times the median gap. If short and
  long gaps take turns, a long one stands for the median. So more than half of the gaps have to be
  single beats, with two of them in a row. Otherwise the single ones are taken for damage.
- A gap of more than 31 missed ticks is checked against the rate over about as many beats before it,
  or since the last stop if that's fewer. If only one tick has come since then, the gap is a stop.
- Each interval is the nearest even number of ticks to a round time, or a single tick, so a clock
  that's out of beat shows it only in the one-tick row. The longest is 52 weeks.
- A figure pools the samples from both sides of each stop.
- An interval with no figure has a row of dashes if a longer one has a figure, and otherwise no row.
- `invent` refuses jitter of more than a hundredth of the beat, a rate that's ever off by more than
  4,320 seconds a day, and a log of more than 250 years. The same options give the same log.
