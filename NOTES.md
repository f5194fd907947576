# Notes

## Rules that must always hold
1. Each figure is the one that a plain running sum gives, apart from rounding.
2. A clock that gains at a constant rate shows zero deviation, to within rounding, however long it
   runs and whenever its log starts.
3. An interval that's too long for my log is never given a figure.
4. A tick that my sensor missed is never made up, and never makes my clock look worse. The limits in
   README.md say when a gap can still be miscounted.
5. A damaged log is refused, with the place of the damage. It never gets a report or a list of
   upsets. A stray tick in a span that I leave out isn't damage, and nor is a bounce that's
   dropped, but a bad line always is.
6. An invented log has the jitter and drift that I asked for.
7. If the clock slipped by more than I allow over a gap of more than 10 missed ticks, no sample has
   that jump in it. The same goes if the ticks or the tocks slipped over a span, from any file.
8. A clock that keeps one exact rate has no slip, even if it's out of beat. If it's out by under a
   quarter, and most of its gaps are single with two in a row, it gets its real beat, whichever
   ticks were missed.
9. Whatever ticks my log has in a span that I leave out, the figures are the same.
10. The list of upsets has exactly the stops that the report counts, and every jolted tick lies in a
    listed jolt.
11. With `--debounce TIME`, no two ticks that are kept are less than TIME apart, and leaving out the
    list of upsets unedited never turns a bounce into a tick.
12. The report counts each tick of my log just once: as kept, as left out or as dropped.

## Other rules
- A last line with no line ending is left out, since a logger may have written only part of it. The
  report says so, and `upsets` doesn't.
- A time is from 0 to 9,000,000,000 seconds, with no sign or exponent. Places past the ninth are
  rounded before any times are compared, in a log or in a span. A log needs three ticks.
- The single gaps are those between 0.6 and 1.5 times the median of all the log's gaps. If short and
  long gaps take turns, a long one stands for the median. So more than half of the gaps have to be
  single beats, with two of them in a row. Otherwise the single ones are taken for damage.
- A log with no swing gets the mean of its single gaps as its beat. Any beat is rounded to the
  nanosecond, with a half going to the even one.
- A gap's beats are counted by the log's beat before its slip is measured.
- The message about a stray tick gives its gap from the last tick kept.
- `--jitter`, `--max-slip` and `--debounce` are whole numbers of microseconds.
- A constant gain is so many seconds a day, every day. A rate that itself changes is drift, which is
  shown and not removed.
- Each interval is the nearest even number of ticks to a round time, or a single tick, so a clock
  that's out of beat shows it only in the one-tick row. The longest is 52 weeks.
- A figure pools the samples from both sides of each stop.
- An interval with no figure has a row of dashes if a longer one has a figure, and otherwise no row.
- Jolts are listed in the order of their jolted ticks. One may begin before the one above it ends.
- Files of spans are read in the order given, before the log, and the first bad one is named. Of any
  other option that's given twice, the last counts.
- A span's note may be any bytes.
- A span before the log's first tick, or within a stop, gets no check for slip.
- `invent` refuses jitter of more than a hundredth of the beat, a rate that's ever off by more than
  4,320 seconds a day, and a log of more than 250 years. The same options give the same log.
