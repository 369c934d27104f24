// The highest rolling four-hour average of what some partitions use together.
import ./usage { Msu, Span, Usage }

// Four hours, in intervals.
pub const window = 48

// `msu` is the average over the window that ends at `end`, rounded up.
pub data Peak { msu: Size, end: Size }

// A window belongs to the month that its last interval is in, so the first ones reach back into the
// month before. Of equal windows, this returns the earliest.
pub fn peak(usage: Usage, partitions: [Text], month: Span) -> Peak {
  require month.start >= window
  claim is_peak(result.msu, result.end, usage, partitions, month)

  together = combine(usage, partitions, month.end)
  (end, total) = busiest_window(together, month)
  Peak { msu: total.ceil_div(window), end }
}

// Of the month's windows, the one before `end` is the earliest of the busiest, and `msu` is its
// average, rounded up.
pub spec fn is_peak(msu: Int, end: Int, usage: Usage, partitions: [Text], month: Span) -> Bool {
  most = used_in_window(usage, partitions, end)
  month.start < end <= month.end
    and (every other in month.start + 1..=month.end {
      used_in_window(usage, partitions, other) <= most
    })
    and (every earlier in month.start + 1..end {
      used_in_window(usage, partitions, earlier) < most
    })
    and (msu - 1) * 48 < most <= msu * 48
}

// What the partitions use together in the four hours before `end`.
pub spec fn used_in_window(usage: Usage, partitions: [Text], end: Int) -> Int {
  range_list(end - 48, end).sum(at => used_together(usage, partitions, at))
}

spec fn used_together(usage: Usage, partitions: [Text], at: Int) -> Int {
  partitions.sum(name => used_by(usage, name, at))
}

spec fn used_by(usage: Usage, name: Text, at: Int) -> Int {
  series = usage.get(name) else return 0
  series.get(at) else 0
}

fn combine(usage: Usage, partitions: [Text], size: Size) -> List<Int> {
  claim result.size == size
  claim every at in 0..size { result[at] == used_together(usage, partitions, at) }

  var together = List.filled(size, 0)
  for name in partitions {
    series = usage.get(name) else panic("a product's partitions exist")
    add_to(edit together, series)
  }

  together
}

fn add_to(edit totals: List<Int>, series: [Msu]) {
  require totals.size <= series.size
  claim totals.size == (old totals).size
  claim every at in 0..totals.size { totals[at] == (old totals)[at] + series[at] }

  for at in 0..totals.size { totals[at] += series[at] }
}

// Returns where the window ends, and its total.
fn busiest_window(series: [Int], month: Span) -> (Int, Int) {
  require window <= month.start, month.end <= series.size
  claim month.start < result.0 <= month.end
    and result.1 == series[result.0 - window..result.0].sum()
  claim every end in month.start + 1..=month.end { series[end - window..end].sum() <= result.1 }
  claim every end in month.start + 1..result.0 { series[end - window..end].sum() < result.1 }

  var best_end = month.start + 1
  var total = series[best_end - window..best_end].sum()
  var best_total = total
  for at in month.start + 1..month.end {
    invariant total == series[at - window..at].sum()

    total += series[at] - series[at - window]
    if total > best_total {
      best_end = at + 1
      best_total = total
    }
  }

  (best_end, best_total)
}

pub proof fn same_use_in_window(a: Usage, b: Usage, partitions: [Text], end: Int) {
  require every name in partitions { a.get(name) == b.get(name) }
  claim used_in_window(a, partitions, end) == used_in_window(b, partitions, end)

  prove every at in end - 48..end {
    used_together(a, partitions, at) == used_together(b, partitions, at)
  }
}
