# Notes

## Open questions about the spec
- **When is an interval too long for the log?** The formula can give a number from two intervals'
  worth of ticks, but it then rests on a single sample. We ask for as many samples as the interval
  has ticks, which in a log with no gaps means three intervals' worth.
- **Is "gains at a perfectly constant rate" a steady gain, or a steadily growing one?** We take it
  as so many seconds a day, every day. A rate that itself changes is drift, which is shown and not
  removed.

## Rules that must always hold
1. Each figure is the one that a plain running sum gives, apart from rounding.
2. A clock that gains at a constant rate shows zero deviation, to within rounding, however long it
   runs and whenever its log starts.
3. An interval that's too long for my log is never given a figure.
4. A tick that my sensor missed is never made up, and never makes my clock look worse.
5. A damaged log is refused, with the place of the damage. It never gets a report.
6. An invented log has the jitter and drift that I asked for, and the report can read it.
