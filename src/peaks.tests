const month = Span { start: 48, end: 240 }

// A partition that uses `msu` from `start` up to `end`, and is otherwise idle.
fn busy(start: Int, end: Int, msu: Msu) -> List<Msu> {
  List.filled_by(300, at => if start <= at < end { msu } else { 0 })
}

fn peak_of(a: List<Msu>, b: List<Msu> = busy(0, 0, 0)) -> Peak {
  peak(Map.of_pairs([("a", a), ("b", b), ("unrelated", busy(0, 300, 999))]), ["a", "b"], month)
}

test "peaks at different times aren't added up, and those at the same time are" {
  expect peak_of(busy(48, 96, 100), busy(150, 198, 80)) == Peak { msu: 100, end: 96 }
  expect peak_of(busy(48, 96, 100), busy(48, 96, 80)) == Peak { msu: 180, end: 96 }
  expect peak_of(busy(48, 96, 100), busy(72, 120, 80)) == Peak { msu: 140, end: 96 }
}

test "a spike is averaged over four hours, and rounded up" {
  expect peak_of(busy(100, 101, 480)).msu == 10
  expect peak_of(busy(100, 101, 481)).msu == 11
  expect peak_of(busy(0, 0, 0)) == Peak { msu: 0, end: 49 }
}

test "the first windows reach into the month before, and none into the month after" {
  expect peak_of(busy(0, 48, 48)) == Peak { msu: 47, end: 49 }
  expect peak_of(busy(239, 300, 48)) == Peak { msu: 1, end: 240 }
}
