// Compares the server with plain lists of what it was sent, around the turn of a month. This covers
// what the proofs take as given: that each reading and job is stored under the right time.
import json { Json }
import server/scenarios
import ./scenes { Bank, with_bank }
import ./turns { JobName, Length, Turn }

with scenarios

// The model counts five-minute steps from the turn. With so few starts and lengths, readings often
// overlap, and jobs often end at the turn or just after it.
table Start        | step: Int {
  day_before       | -288
  early_day_before | -287
  hour_before      | -12
  just_before      | -1
  midnight         | 0
  just_after       | 1
  end_of_first_day | 287
}

type PartitionName = dev | prod

// A job uses 1 MSU, so this is enough for both months' jobs at once.
type Reading = Int where 4 <= it <= 99

data SentJob { name: JobName, partition: PartitionName, start: Start, length: Length }

type Action =
  | submit(PartitionName, Start, Length, [Reading; 3])
  | delete_day(PartitionName, Start)
  | put_job(SentJob)
  | delete_job(JobName, Start)

// `readings` is by partition and step.
data Model {
  turn: Turn,
  readings: Map<(PartitionName, Int), Int> = Map(),
  jobs: List<SentJob> = [],
}

fn Model.month_of(self, step: Int) -> Str {
  if step < 0 { @turn.earlier } else { @turn.later }
}

fn Model.forget_job(edit self, name: JobName, start: Start) {
  @jobs.retain(job => job.name != name or (job.start.step < 0) != (start.step < 0))
}

// Takes the action on both the server and the model.
fn Model.act(edit self, bank: Bank, action: Action) {
  match action {
    :submit(partition, start, length, msu) => {
      levels = msu.map(each => Int(each))
      reply = if length is :day {
        bank.submit_levels(partition.name, @turn.clock(start.step), 24, levels)
      } else {
        bank.submit(partition.name, @turn.clock(start.step), 5 * length.steps, levels)
      }

      expect reply.status() == 204
      var step = start.step
      for reading in msu {
        for _ in 0..length.steps {
          @readings[(partition, step)] = reading
          step += 1
        }
      }
    }
    :delete_day(partition, start) => {
      _ = bank.otto.delete("/partitions/{partition}/readings/{@turn.clock(start.step)[..10]}")
      day = start.step.floor_div(288)
      @readings.retain(((each, step), _) => each != partition or step.floor_div(288) != day)
    }
    :put_job(job) => {
      // A job that takes over five minutes is late, so a report that has found it lists it.
      (start, deadline) = (@turn.clock(job.start.step), @turn.clock(job.start.step + 1))
      reply =
        bank.add_job(job.name.name, start, 5 * job.length.steps, 1, deadline, job.partition.name)
      expect reply.status() == 204
      @forget_job(job.name, job.start)
      @jobs.push(job)
    }
    :delete_job(name, start) => {
      _ = bank.otto.delete("/months/{@month_of(start.step)}/jobs/{name}")
      @forget_job(name, start)
    }
  }
}

fn SentJob.end(self) -> Int { @start.step + @length.steps }

data Late is Json { job: Text, partition: Text, start: Text, finish: Text }

fn Model.check_report(self, bank: Bank, month: Str) {
  jobs =
    @jobs.filter(job => @month_of(job.start.step) == month or @month_of(job.end() - 1) == month)
  are_covered = jobs.all(job => every step in job.start.step..job.end() {
    @readings.has((job.partition, step))
  })

  reply = bank.otto.put("/months/{month}/trials/as-recorded", `{}`)
  expect reply.status() == if are_covered { 200 } else { 409 }
  if not are_covered { return }

  // The report shows every gap in both of the estimates that its savings rest on.
  month_after = if month == @turn.earlier { @turn.later } else { @turn.clock(31 * 288)[..7] }
  for (field, priced) in [("gaps", month), ("next_month_gaps", month_after)] {
    expect reply.json_at(field) == bank.otto.get("/months/{priced}/estimate").json_at("gaps")
  }

  for number, partition in PartitionName.all {
    in_month = @readings.filter_map(((each, step), msu) => {
      if each == partition and @month_of(step) == month { msu } else { none }
    })

    expect reply.int_at("work.{number}.recorded") == 5 * in_month.sum()
  }

  late = jobs.filter(job => job.length.steps > 1).map(job => Late {
    job: job.name.name,
    partition: job.partition.name,
    start: scenes.local(@turn.clock(job.start.step)),
    finish: scenes.local(@turn.clock(job.end())),
  })

  listed = json.decode<List<Late>>(reply.json_at("late_jobs"))
  expect listed.size == late.size and late.all(job => listed.has(job))
}

data StoredDay is Json { msu: List<Int?> }

fn Model.check_day(self, bank: Bank, partition: PartitionName, day: Int) {
  sent: List<Int?> = List.filled_by(288, at => @readings.get((partition, 288 * day + at)))
  reply = bank.otto.get("/partitions/{partition}/readings/{@turn.clock(288 * day)[..10]}")
  if sent.all(reading => reading is none) {
    expect reply.status() == 404
  } else {
    expect json.decode<StoredDay>(reply.body).msu == sent
  }
}

test "each month has just the readings and jobs that were sent for it" (
  turn: Turn,
  actions: [Action; 8],
) {
  set_time_limit(120s)
  with_bank(bank => {
    bank.add_partition("dev")
    var model = Model { turn }
    for partition in PartitionName.all {
      model.act(bank, :submit(partition, :day_before, :day, [10, 20, 30]))
    }

    for action in actions { model.act(bank, action) }

    for month in [turn.earlier, turn.later] { model.check_report(bank, month) }
    for partition in PartitionName.all {
      for day in -1..=1 { model.check_day(bank, partition, day) }
    }
  })
}
