// Lays out the report: a few lines about the log, and then a row for each interval.
import printf
import unicode
import ./allan { Figure }
import ./chart { Scale }
import ./differences { Lag }
import ./intervals
import ./tick_log { Removed }
import ./times
import ./timing { Timing }

pub fn text(timing: Timing, removed: Removed) -> Text {
  proved require timing.is_valid()

  lags = intervals.lags(timing.beat)
  figures = allan.figures(timing, lags)

  // The intervals after the last figure share one line, instead of each having an empty row.
  shown = if figures.find_last_where(figure => figure is not none) is some(i) { i + 1 } else { 0 }
  var out = summary(timing, removed)
  if shown > 0 {
    out.add("\n{table_of(timing, lags[..shown], figures[..shown])}")
  }

  if lags.get(shown) is some(lag) {
    out.add("\nThe log has too few ticks for intervals of {label(timing, lag)} or more.\n")
  }

  out
}

fn summary(timing: Timing, removed: Removed) -> Text {
  elapsed = intervals.label(F64(timing.elapsed))
  var out =
    "{timing.ticks.with_noun("tick")} over {elapsed}, one every {times.text(timing.beat)} s.\n"
  if removed.left_out is some(count) {
    out.add("Left out {count.with_noun("tick")} on request, as if missed.\n")
  }

  if removed.dropped is some(dropped) {
    out.add("Dropped {dropped.times.size.with_noun("bounce")}.\n")
  }

  if timing.missed > 0 {
    out.add("Skipped {timing.missed.with_noun("missed tick")}.\n")
  }

  if timing.stretches.size > 1 {
    breaks = (timing.stretches.size - 1).with_noun("gap")
    out.add("Lost count of the ticks at {breaks}, which no sample crosses.\n")
  }

  if timing.is_cut_short {
    out.add("Left out the last line, which has no line ending.\n")
  }

  out
}

fn table_of(timing: Timing, lags: [Lag], figures: [Figure?]) -> Text {
  var rows: List<List<Text>> = [["interval", "ticks", "samples", "deviation", "s/day"]]
  for i, lag in lags {
    rows.push([label(timing, lag), lag.with_commas()] + cells(figures[i]))
  }

  if Scale.around(figures.filter_map(figure => figure?.deviation)) is some(scale) {
    rows[0].push(scale.heading())
    for i, found in figures {
      if found is some(figure) { rows[i + 1].push(scale.bar(figure.deviation)) }
    }
  }

  unicode.format_table(rows, [:right, :right, :right, :right, :right, :left])
}

fn label(timing: Timing, lag: Lag) -> Text { intervals.label(F64(lag) * F64(timing.beat)) }

fn cells(found: Figure?) -> List<Text> {
  figure = found else return ["too few", "-", "-"]
  [
    figure.samples.with_commas(),
    printf.format_double(figure.deviation, 'e', 3),
    (figure.deviation * F64(times.day / times.second)).to_fixed(6),
  ]
}
