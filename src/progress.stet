// Fits one job's work into the room that its partition has left. Work is counted in MSU-intervals.
import ./schedule { Run }

// A job's work is placed an interval's worth at a time, oldest first, and each part takes the
// earliest room that it can. So it may be placed well ahead of the time when it came due.
pub type Progress {
  pub readonly run: Run,
  pub readonly start: Size,       // as planned, until it's held
  pub readonly placed: Size = 0,  // how many of its intervals' work has been looked at
  pub readonly done: Size = 0,    // the work that has found room

  // The interval that its work has reached, and how much of that work runs there.
  reached: Size,
  running: Size = 0,

  // What `done` was at the end of each interval from `start` up to `reached`.
  history: ProofOnly<List<Size>> = proof_only([]),
}
  claim @run.planned_start <= @start and @history.size == @reached - @start
  claim @placed <= @run.intervals and @done <= @run.msu * @placed
  claim @done == @done_by(@reached) + @running
  claim if @placed == 0 { @reached == @start } else { @running > 0 or @done < @run.msu * @placed }
  claim every earlier in @history { earlier <= @done - @running }

  // None of its work runs before it's due, or faster than the job can.
  claim every at in @start..=@reached { @done_by(at + 1) <= @due_by(at + 1) }
  claim every at in @start..=@reached { 0 <= @ran_in(at) <= @run.max_msu }

pub fn Progress.new(take run: Run) -> Progress {
  claim result.run == old run and result.start == result.run.planned_start and result.placed == 0

  Progress { start: run.planned_start, reached: run.planned_start, run }
}

// The interval whose work is placed next, or none if it has all been placed.
pub fn Progress.next_due(self) -> Size? {
  if @placed < @run.intervals { @start + @placed } else { none }
}

pub fn Progress.hold_until(edit self, start: Size) {
  require @placed == 0, @start <= start
  claim @run == old @run and @start == start and @placed == 0
  claim @earliest_finish() >= (old self).earliest_finish()

  @start = start
  @reached = start
}

// Places the work that's due next, and takes what it uses out of `room`. Work that finds no room
// stays undone.
pub fn Progress.place_next(edit self, edit room: List<Size>) {
  require @placed < @run.intervals, @start + @placed < room.size
  proved require @keeps_up(room)
  claim @run == old @run and @start == old @start and @placed == old @placed + 1
  claim @earliest_finish() >= (old self).earliest_finish()
  claim room.size == (old room).size and @keeps_up(room)
  claim every at in 0..room.size {
    room[at] <= (old room)[at] and room[at] + @ran_in(at) == (old room)[at] + (old self).ran_in(at)
  }

  now = @start + @placed
  @placed += 1
  due = @run.msu * @placed
  while @done < due and @reached < room.size {
    invariant @reached >= old @reached and room.size == (old room).size and @has_not_idled(room)
    invariant @done >= @run.msu * (old @placed) or @reached == room.size
    invariant every at in 0..room.size {
      room[at] <= (old room)[at]
        and room[at] + @ran_in(at) == (old room)[at] + (old self).ran_in(at)
    }

    if @reached < now or room[@reached] == 0 or @running == @run.max_msu {
      @move_on()
    } else {
      share = min(due - @done, min(room[@reached], @run.max_msu - @running))
      room[@reached] -= share
      @run_more(share)
    }
  }
}

fn Progress.move_on(edit self) {
  proved require @done < @run.msu * @placed
  claim @run == old @run and @start == old @start and @placed == old @placed and @done == old @done
  claim @reached == old @reached + 1 and @running == 0
  claim every end: Int { @done_by(end) == (old self).done_by(end) }

  @history = proof_only(@history + [@done])
  @reached += 1
  @running = 0
}

fn Progress.run_more(edit self, share: Size) {
  proved require 0 < share <= @run.max_msu - @running
  proved require @done + share <= @run.msu * @placed and @start + @placed <= @reached + 1
  claim @run == old @run and @start == old @start and @placed == old @placed
  claim @reached == old @reached and @running == old @running + share and @done == old @done + share
  claim every end: Int {
    @done_by(end) == (old self).done_by(end) + if end > @reached { share } else { 0 }
  }

  @running += share
  @done += share
}

pub fn Progress.unfinished(self) -> Size { @run.msu * @run.intervals - @done }

// The end of the interval in which its last work runs, or none if some of it has no room yet.
pub fn Progress.finish(self) -> Size? {
  claim every end: Int {
    @is_done_by(end) == (result is some(finish) and finish <= end)
  }

  if @unfinished() == 0 { @reached + 1 } else { none }
}

// It can't finish before this, and once all its work has room, this is its finish.
pub fn Progress.earliest_finish(self) -> Int { max(@start + @run.intervals, @reached + 1) }

// The work that has run before the interval `end`.
pub spec fn Progress.done_by(self, end: Int) -> Int {
  if end <= @start { 0 } else { @history.get(end - @start - 1) else @done }
}

// The work that's due before the interval `end`: the recorded rate, for the recorded length.
pub spec fn Progress.due_by(self, end: Int) -> Int {
  @run.msu * max(0, min(end - @start, @run.intervals))
}

pub spec fn Progress.due_in(self, at: Int) -> Int {
  if @start <= at < @start + @run.intervals { @run.msu } else { 0 }
}

pub spec fn Progress.ran_in(self, at: Int) -> Int { @done_by(at + 1) - @done_by(at) }

pub spec fn Progress.waiting_after(self, at: Int) -> Int { @due_by(at + 1) - @done_by(at + 1) }

pub spec fn Progress.is_done_by(self, end: Int) -> Bool {
  @done_by(end) == @run.msu * @run.intervals
}

// If some of its work waits past this interval, there's no room left or it's going its fastest.
pub spec fn Progress.does_its_best(self, at: Int, room_left: Int) -> Bool {
  @waiting_after(at) == 0 or room_left == 0 or @ran_in(at) == @run.max_msu
}

spec fn Progress.has_not_idled(self, room: [Size]) -> Bool {
  (@reached < room.size or (@reached == room.size and @running == 0))
    and every at in @start..@reached { @does_its_best(at, room[at]) }
}

// All the work that's been placed has taken the earliest room that it could, if there was any.
pub spec fn Progress.keeps_up(self, room: [Size]) -> Bool {
  @has_not_idled(room) and (@done == @run.msu * @placed or @reached == room.size)
}

// All of its work that's due before `end` has been placed.
pub spec fn Progress.is_placed_to(self, end: Int) -> Bool {
  @placed == @run.intervals or @start + @placed >= end
}

pub proof fn follows_its_schedule(job: Progress, at: Int) {
  claim 0 <= job.ran_in(at) <= job.run.max_msu and job.waiting_after(at) >= 0
  claim job.waiting_after(at) == job.waiting_after(at - 1) + job.due_in(at) - job.ran_in(at)
  claim if at < job.start { job.ran_in(at) == 0 and job.waiting_after(at) == 0 }
}
