part of upsets

spec fn are_jolts_before(jolts: [Upset], row: [Nanos?], end: Int, max_slip: Duration) -> Bool {
  covers(jolts, row, end, max_slip)
    and every jolt in jolts { jolt.kind is :jolt(_, _) and jolt.ends_jolted(row, max_slip) }
}

// The last jolt ends in the slot `last`, so a later tick may still join it.
spec fn has_listed(
  jolts: [Upset],
  last: Size?,
  row: [Nanos?],
  end: Int,
  max_slip: Duration,
) -> Bool {
  opaque

  are_jolts_before(jolts, row, end, max_slip)
    and if last is some(slot) {
      slot < end
        and jolts.last() is some(open)
        and open.from <= open.to
        and row.get(slot) == some(some(open.to))
    }
}

proof fn passes_over(
  jolts: [Upset],
  last: Size?,
  row: [Nanos?],
  from: Int,
  to: Int,
  max_slip: Duration,
) {
  require from <= to, has_listed(jolts, last, row, from, max_slip)
  require every slot in from..to { not slip.is_jolted(row, slot, max_slip) }
  claim has_listed(jolts, last, row, to, max_slip)
}

proof fn lists_tick(
  before: [Upset],
  last: Size?,
  jolts: [Upset],
  row: [Nanos?],
  tick: Tick,
  since: Nanos,
  max_slip: Duration,
) {
  require times.is_rising(slots.ticks_in(row)), has_listed(before, last, row, tick.number, max_slip)
  require row.get(tick.number) == some(some(tick.time)), slip.is_jolted(row, tick.number, max_slip)
  require jolts.size > 0, any b in 0..tick.number { row[b] == since }

  spec (done, open) = (jolts[..jolts.size - 1], jolts[jolts.size - 1])

  require open.to == tick.time
  require (before == done and open.from == since and open.kind is :jolt(_, _))
    or (last is not none
      and before.last() is some(was)
      and before == done + [Upset { ..open, to: was.to }])

  claim has_listed(jolts, tick.number, row, tick.number + 1, max_slip)

  prove every b in 0..tick.number {
    if row[b] is some(time) { time < tick.time }
  } by {
    slots.row_rises(row, b, tick.number)
  }
}

spec fn is_stop_between(stop: Upset, before: [Nanos?], after: [Nanos?]) -> Bool {
  stop.kind is :stop(_)
    and before.last() == some(some(stop.from))
    and after.first() == some(some(stop.to))
}

spec fn are_upsets_of(found: [Upset], rows: [List<Nanos?>], max_slip: Duration) -> Bool {
  are_between(stops_in(found), rows)
    and (every row in rows { covers(found, row, row.size, max_slip) })
    and every upset in found {
      upset.kind is :stop(_) or any row in rows { upset.ends_jolted(row, max_slip) }
    }
}

proof fn lists_row(
  earlier: [Upset],
  found: [Upset],
  jolts: [Upset],
  rows: [List<Nanos?>],
  i: Int,
  max_slip: Duration,
) {
  require 0 <= i < rows.size, are_upsets_of(earlier, rows[..i], max_slip)
  require are_jolts_before(jolts, rows[i], rows[i].size, max_slip)
  require if i == 0 {
    found == earlier
  } else {
    found.last() is some(stop)
      and found == earlier + [stop]
      and is_stop_between(stop, rows[i - 1], rows[i])
  }

  claim are_upsets_of(found + jolts, rows[..i + 1], max_slip)

  prove stops_in(jolts).is_empty()
}

proof fn jolts_end_at_ticks(found: [Upset], rows: [List<Nanos?>], max_slip: Duration) {
  require every upset in found {
    upset.kind is :stop(_) or any row in rows { upset.ends_jolted(row, max_slip) }
  }

  claim every upset in found {
    upset.kind is :stop(_) or stop_rule.ticks_in_all(rows).has(upset.to)
  }

  prove every row in rows {
    every upset in found {
      if upset.ends_jolted(row, max_slip) { slots.ticks_in(row).has(upset.to) }
    }
  }
}

proof fn jolts_have_their_bounces(
  found: [Upset],
  listed: [Upset],
  logged: [Nanos],
  wait: Duration,
  left_out: Spans,
) {
  require times.is_rising(logged), wait >= 0s, listed.size == found.size
  require every upset in found {
    upset.kind is :stop(_) or bounces.kept(logged, wait).has(upset.to)
  }

  require every i, upset in listed { upset.extends(found[i], bounces.dropped(logged, wait), wait) }
  require are_spans_of(listed, left_out)
  claim bounces.go_with_their_ticks(logged, wait, left_out)

  prove every i, upset in listed {
    if upset.kind is :jolt(_, _) { bounces.are_over_by(upset.to, logged, wait) }
  } by {
    bounces.end_has_bounces(logged, wait, found[i].to, upset.to)
  }
}
