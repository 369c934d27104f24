// Fits one job's work into the room that its partition has left. Work is counted in MSU-intervals.
import ./schedule { Run }

// A job's work is placed an interval's worth at a time, oldest first, and each part takes the
// earliest room that it can. So it may be placed well ahead of the time when it came due.
pub type Progress {
  pub readonly run: Run,
  pub readonly start: Size,       // as planned, until it's held
  pub readonly placed: Size = 0,  // how many of its intervals' work has been looked at
  pub readonly done: Size = 0,    // the work that has found room

  // The interval that its work has reached, and how much of that work runs there.
  reached: Size,
  running: Size = 0,

  // What `done` was at the end of each interval from `start` up to `reached`.
  history: ProofOnly<List<Size>> = proof_only([]),
}

pub fn Progress.new(take run: Run) -> Progress {
  Progress { start: run.planned_start, reached: run.planned_start, run }
}

// The interval whose work is placed next, or none if it has all been placed.
pub fn Progress.next_due(self) -> Size? {
  if @placed < @run.intervals { @start + @placed } else { none }
}

pub fn Progress.hold_until(edit self, start: Size) {
  require @placed == 0, @start <= start

  @start = start
  @reached = start
}

// Places the work that's due next, and takes what it uses out of `room`. Work that finds no room
// stays undone.
pub fn Progress.place_next(edit self, edit room: List<Size>) {
  require @placed < @run.intervals, @start + @placed < room.size

  now = @start + @placed
  @placed += 1
  due = @run.msu * @placed
  while @done < due and @reached < room.size {
    if @reached < now or room[@reached] == 0 or @running == @run.max_msu {
      @history = proof_only(@history + [@done])
      @reached += 1
      @running = 0
    } else {
      share = min(due - @done, min(room[@reached], @run.max_msu - @running))
      room[@reached] -= share
      @running += share
      @done += share
    }
  }
}

pub fn Progress.unfinished(self) -> Size { @run.msu * @run.intervals - @done }

// The end of the interval in which its last work runs, or none if some of it has no room yet.
pub fn Progress.finish(self) -> Size? {
  if @unfinished() == 0 { @reached + 1 } else { none }
}

// It can't finish before this, and once all its work has room, this is its finish.
pub fn Progress.earliest_finish(self) -> Size { max(@start + @run.intervals, @reached + 1) }

// The work that has run before the interval `end`.
pub spec fn Progress.done_by(self, end: Int) -> Int {
  if end <= @start { 0 } else { @history.get(end - @start - 1) else @done }
}

// The work that's due before the interval `end`: the recorded rate, for the recorded length.
pub spec fn Progress.due_by(self, end: Int) -> Int {
  @run.msu * max(0, min(end - @start, @run.intervals))
}

pub spec fn Progress.due_in(self, at: Int) -> Int {
  if @start <= at < @start + @run.intervals { @run.msu } else { 0 }
}

pub spec fn Progress.ran_in(self, at: Int) -> Int { @done_by(at + 1) - @done_by(at) }

pub spec fn Progress.waiting_after(self, at: Int) -> Int { @due_by(at + 1) - @done_by(at + 1) }

pub spec fn Progress.is_done_by(self, end: Int) -> Bool {
  @done_by(end) == @run.msu * @run.intervals
}
