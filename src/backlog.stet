// Work that doesn't fit in an interval waits for a later one. Work is counted in MSU-intervals.

pub data Carried {
  ran: List<Size>,      // in each interval
  waiting: List<Size>,  // at the end of each interval
}

// The work that came due in an interval: what ran, and what was added to the backlog. A backlog is
// never negative, so if this is what was really due, no work was lost, invented or run early.
pub spec fn Carried.came_due(self, at: Int) -> Int {
  (@ran.get(at) else 0) + @waiting_after(at) - @waiting_after(at - 1)
}

pub spec fn Carried.waiting_after(self, at: Int) -> Int { @waiting.get(at) else 0 }

// In each interval, runs as much as `room` allows of the work that's due and the work that's
// waiting.
pub fn carry_forward(due: [Size], room: [Size]) -> Carried {
  require due.size == room.size
  claim result.ran.size == due.size and result.waiting.size == due.size

  // At every moment, the work that has come due has either run or is waiting.
  claim every at in 0..due.size {
    result.ran[..at + 1].sum() + result.waiting[at] == due[..at + 1].sum()
  }

  claim every at in 0..due.size { result.came_due(at) == due[at] }
  claim every at in 0..due.size { result.ran[at] <= room[at] }

  // Work only waits if the room is used up.
  claim every at in 0..due.size { result.waiting[at] == 0 or result.ran[at] == room[at] }

  var ran = List<Size>(), waiting = List<Size>(), backlog: Size = 0
  for at, work in due {
    invariant ran.size == at and waiting.size == at
    invariant ran.sum() + backlog == due[..at].sum()
    invariant every i in 0..at { ran[..i + 1].sum() + waiting[i] == due[..i + 1].sum() }

    running = min(backlog + work, room[at])
    backlog = backlog + work - running
    ran.push(running)
    waiting.push(backlog)
  }

  Carried { ran, waiting }
}

// Whether all the work that was due before `due_by` has run before `end`, given that the oldest
// runs first.
pub spec fn Carried.has_cleared(self, due_by: Int, end: Int) -> Bool {
  1 <= due_by <= end <= @ran.size
    and @ran[..end].sum() >= range_list(0, due_by).sum(at => @came_due(at))
}

// Whether all the work runs, and none of it more than `wait` intervals after the one when it's due.
pub spec fn Carried.runs_within(self, wait: Int) -> Bool {
  every due_by in 1..=@ran.size { @has_cleared(due_by, min(due_by + wait, @ran.size)) }
}

// Returns the most intervals that any work waited, given that the oldest runs first. Returns none
// if some of it never runs.
pub fn Carried.longest_wait(self) -> Size? {
  require @ran.size == @waiting.size
  claim every wait: Int {
    if wait >= 0 {
      @runs_within(wait) == (result is some(longest) and longest <= wait)
    }
  }

  // Each backlog only has to be tried against the longest wait so far, so this takes one pass.
  ran_before = running_totals(@ran)
  var longest: Size = 0
  for at, backlog in @waiting {
    invariant every due_by in 1..=at { @has_cleared(due_by, min(due_by + longest, @ran.size)) }

    proof nothing_runs_early(self, at + 1)
    while ran_before[min(at + 1 + longest, @ran.size)] - ran_before[at + 1] < backlog {
      invariant longest == 0 or not @runs_within(longest - 1)

      if at + 1 + longest >= @ran.size { return none }
      longest += 1
    }
  }

  longest
}

fn running_totals(amounts: [Size]) -> List<Int> {
  claim result.size == amounts.size + 1
  claim every end in 0..=amounts.size { result[end] == amounts[..end].sum() }

  var totals: List<Int> = [0]
  for at, amount in amounts { totals.push(totals[at] + amount) }

  totals
}

// By any time, no more has run than has come due, and the difference is what's waiting.
pub proof fn nothing_runs_early(carried: Carried, end: Int) {
  require 0 <= end <= carried.ran.size
  claim carried.ran[..end].sum() + carried.waiting_after(end - 1)
    == range_list(0, end).sum(at => carried.came_due(at))

  if end > 0 { nothing_runs_early(carried, end - 1) }
}
