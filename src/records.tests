// Compares the server with plain lists of what it was sent, around the turn of a month. This covers
// what the proofs take as given: that each reading and job is stored under the right time.
import json { Json }
import time
import server/scenarios
import ./scenes { Bank, with_bank }

with scenarios

table Turn      | earlier: Str | later: Str {
  new_year      | "2026-12"    | "2027-01"
  february      | "2027-02"    | "2027-03"
  leap_february | "2028-02"    | "2028-03"
  april         | "2027-04"    | "2027-05"
}

// The model counts five-minute steps from the turn. With so few starts and lengths, readings often
// overlap, and jobs often end at the turn or just after it.
table Start        | step: Int {
  day_before       | -288
  early_day_before | -287
  hour_before      | -12
  just_before      | -1
  midnight         | 0
  just_after       | 1
  end_of_first_day | 287
}

table Length   | steps: Int {
  five_minutes | 1
  ten_minutes  | 2
  hour         | 12
  day          | 288
}

type PartitionName = dev | prod
type JobName = cards | ledger

// A job uses 1 MSU, so this is enough for both months' jobs at once.
type Reading = Int where 4 <= it <= 99

data SentJob { name: JobName, partition: PartitionName, start: Start, length: Length }

type Action =
  | submit(PartitionName, Start, Length, [Reading; 3])
  | delete_day(PartitionName, Start)
  | put_job(SentJob)
  | delete_job(JobName, Start)

// `readings` is by partition and step.
data Model {
  turn: Turn,
  readings: Map<(PartitionName, Int), Int> = Map(),
  jobs: List<SentJob> = [],
}

// The time on Brasília's clocks, such as 2027-01-05T22:00. Its first 7 bytes are the month.
fn Model.clock(self, step: Int) -> Text {
  turn = time.parse("{@turn.later}-01T00:00:00Z") else panic("that's a time")
  time.format(turn + 5m * step)[..16]
}

fn Model.month_of(self, step: Int) -> Str {
  if step < 0 { @turn.earlier } else { @turn.later }
}

fn Model.forget_job(edit self, name: JobName, start: Start) {
  @jobs.retain(job => job.name != name or (job.start.step < 0) != (start.step < 0))
}

// Takes the action on both the server and the model.
fn Model.act(edit self, bank: Bank, action: Action) {
  match action {
    :submit(partition, start, length, msu) => {
      levels = msu.map(each => Int(each))
      reply = if length is :day {
        bank.submit_levels(partition.name, @clock(start.step), 24, levels)
      } else {
        bank.submit(partition.name, @clock(start.step), 5 * length.steps, levels)
      }

      expect reply.status() == 204
      var step = start.step
      for reading in msu {
        for _ in 0..length.steps {
          @readings[(partition, step)] = reading
          step += 1
        }
      }
    }
    :delete_day(partition, start) => {
      _ = bank.otto.delete("/partitions/{partition}/readings/{@clock(start.step)[..10]}")
      day = start.step.floor_div(288)
      @readings.retain(((each, step), _) => each != partition or step.floor_div(288) != day)
    }
    :put_job(job) => {
      // A job that takes over five minutes is late, so a report that has found it lists it.
      (start, deadline) = (@clock(job.start.step), @clock(job.start.step + 1))
      reply =
        bank.add_job(job.name.name, start, 5 * job.length.steps, 1, deadline, job.partition.name)
      expect reply.status() == 204
      @forget_job(job.name, job.start)
      @jobs.push(job)
    }
    :delete_job(name, start) => {
      _ = bank.otto.delete("/months/{@month_of(start.step)}/jobs/{name}")
      @forget_job(name, start)
    }
  }
}

fn SentJob.end(self) -> Int { @start.step + @length.steps }

data Late is Json { job: Text, partition: Text, start: Text, finish: Text }

fn Model.check_report(self, bank: Bank, month: Str) {
  jobs =
    @jobs.filter(job => @month_of(job.start.step) == month or @month_of(job.end() - 1) == month)
  are_covered = jobs.all(job => every step in job.start.step..job.end() {
    @readings.has((job.partition, step))
  })

  reply = bank.otto.put("/months/{month}/trials/as-recorded", `{}`)
  expect reply.status() == if are_covered { 200 } else { 409 }
  if not are_covered { return }

  // The report shows every gap in both of the estimates that its savings rest on.
  month_after = if month == @turn.earlier { @turn.later } else { @clock(31 * 288)[..7] }
  for (field, priced) in [("gaps", month), ("next_month_gaps", month_after)] {
    expect reply.json_at(field) == bank.otto.get("/months/{priced}/estimate").json_at("gaps")
  }

  for number, partition in PartitionName.all {
    in_month = @readings.filter_map(((each, step), msu) => {
      if each == partition and @month_of(step) == month { msu } else { none }
    })

    expect reply.int_at("work.{number}.recorded") == 5 * in_month.sum()
  }

  late = jobs.filter(job => job.length.steps > 1).map(job => Late {
    job: job.name.name,
    partition: job.partition.name,
    start: scenes.local(@clock(job.start.step)),
    finish: scenes.local(@clock(job.end())),
  })

  listed = json.decode<List<Late>>(reply.json_at("late_jobs"))
  expect listed.size == late.size and late.all(job => listed.has(job))
}

data StoredDay is Json { msu: List<Int?> }

fn Model.check_day(self, bank: Bank, partition: PartitionName, day: Int) {
  sent: List<Int?> = List.filled_by(288, at => @readings.get((partition, 288 * day + at)))
  reply = bank.otto.get("/partitions/{partition}/readings/{@clock(288 * day)[..10]}")
  if sent.all(reading => reading is none) {
    expect reply.status() == 404
  } else {
    expect json.decode<StoredDay>(reply.body).msu == sent
  }
}

test "each month has just the readings and jobs that were sent for it" (
  turn: Turn,
  actions: [Action; 8],
) {
  set_time_limit(120s)
  with_bank(bank => {
    bank.add_partition("dev")
    var model = Model { turn }
    for partition in PartitionName.all {
      model.act(bank, :submit(partition, :day_before, :day, [10, 20, 30]))
    }

    for action in actions { model.act(bank, action) }

    for month in [turn.earlier, turn.later] { model.check_report(bank, month) }
    for partition in PartitionName.all {
      for day in -1..=1 { model.check_day(bank, partition, day) }
    }
  })
}

table EarlierStart | step: Int {
  weeks_before     | -27 * 288
  hour_before      | -12
  just_before      | -1
}

table LaterStart | step: Int {
  midnight       | 0
  just_after     | 1
  hour_after     | 12
  next_day       | 300
}

// Each month has a job of each name. `needs` says which of the earlier month's the later one names.
data Namesakes {
  start: EarlierStart,
  moved_to: EarlierStart,
  length: Length,
  later_start: LaterStart,
  later_moved_to: LaterStart,
  needs: [Bool; 2],
}

test "both months' trials keep to the chains between them" (turn: Turn, pairs: [Namesakes; 2]) {
  set_time_limit(120s)
  with_bank(bank => {
    model = Model { turn }
    _ = bank.submit_levels("prod", model.clock(-27 * 288), 30 * 24, [10])

    deadline = 24
    var earlier_moves = Map<Text, Text>(), later_moves = Map<Text, Text>()
    for number, pair in pairs {
      name = JobName.all[number].name
      var after = List<Text>()
      for other, is_needed in pair.needs {
        if is_needed { after.push("{turn.earlier}/{JobName.all[other]}") }
      }

      _ = bank.add_job(
        name,
        model.clock(pair.start.step),
        5 * pair.length.steps,
        1,
        model.clock(deadline),
      )
      _ = bank.add_job(
        name,
        model.clock(pair.later_start.step),
        5,
        1,
        model.clock(600),
        after: after,
      )
      earlier_moves[name] = scenes.local(model.clock(pair.moved_to.step))
      later_moves[name] = scenes.local(model.clock(pair.later_moved_to.step))
    }

    earlier = bank.otto.put(
      "/months/{turn.earlier}/trials/idea",
      json.object().put("moves", earlier_moves).finish(),
    )
    for number, pair in pairs {
      starts = pairs.filter(each => each.needs[number]).map(each => each.later_start.step)
      slack = min(deadline, starts.min() else deadline) - pair.moved_to.step - pair.length.steps
      expect earlier.int_at("jobs.{number}.slack_minutes") == 5 * slack
    }

    // The earlier month's trial has no bearing on this one.
    later = bank.otto.put(
      "/months/{turn.later}/trials/idea",
      json.object().put("moves", later_moves).finish(),
    )
    ends = pairs.map(pair => pair.start.step + pair.length.steps)
    ready = pairs.map(
      pair => max(if pair.needs[0] { ends[0] } else { 0 }, if pair.needs[1] { ends[1] } else { 0 })
    )
    if any number, pair in pairs { ready[number] > pair.later_start.step } {
      expect later.text_at("error") == "bad_predecessor"
      return
    }

    running_in = ends.count(end => end > 0)
    expect later.int_at("jobs.size") == running_in + 2
    for number, pair in pairs {
      expect later.text_at("jobs.{running_in + number}.start")
        == scenes.local(model.clock(max(pair.later_moved_to.step, ready[number])))
    }
  })
}
