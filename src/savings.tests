// Whether the bank would really get the savings that a report shows.
import json
import server/scenarios { Reply }
import ./calendar { Time }
import ./pricing { Brl }
import ./samples
import ./scenes { Bank, local, move, trial, with_bank, with_january, work_figure }

with scenarios

test "a charge that's moved into the next month isn't a saving" {
  with_january(bank => {
    _ = bank.submit_levels("prod", "2027-01-31T16:00", 4, [150])
    _ = bank.add_job("close", "2027-01-31T16:00", 240, 100, "2027-02-01T08:00")

    moved = bank.otto.put(trial, move("close", "2027-01-31T23:55"))
    expect moved.json_at("savings") == "-300.00" and moved.json_at("objections") == `["no_savings"]`
    expect moved.json_at("recorded.total") == "15000.00"
    expect moved.json_at("trial.total") == "5300.00"
    expect moved.json_at("next_month_cost") == "10000.00"

    // February turns out to have a peak of its own, so the move adds less to it.
    _ = bank.submit_levels("prod", "2027-02-20T10:00", 4, [120])
    later = bank.otto.get("{trial}/report")
    expect later.json_at("next_month_cost") == "3000.00" and later.json_at("savings") == "6700.00"
    expect later.json_at("recommended") == "true"
  })
}

test "a move into another partition's gap isn't recommended until the gap is filled" {
  with_bank(bank => {
    bank.add_partition("dev")
    bank.set_up_january([("prod", 0), ("dev", 50)])
    _ = bank.submit_levels("prod", "2027-01-05T18:00", 4, [100])
    _ = bank.add_job("ledger", "2027-01-05T18:00", 240, 100, "2027-01-06T06:00")
    _ = bank.otto.delete("/partitions/dev/readings/2027-01-06")
    _ = bank.submit_levels("dev", "2027-01-06T04:00", 20, [50])

    unknown = bank.otto.put(trial, move("ledger", "2027-01-06T00:00"))
    expect unknown.json_at("savings") == "5000.00" and unknown.json_at("recommended") == "false"
    expect unknown.json_at("objections") == `["missing_readings"]`

    _ = bank.submit_levels("dev", "2027-01-06T00:00", 4, [50])
    busy = bank.otto.get("{trial}/report")
    expect busy.json_at("savings") == "0.00" and busy.json_at("objections") == `["no_savings"]`

    // A gap at another time is only listed.
    _ = bank.submit_levels("dev", "2027-01-06T00:00", 4, [0])
    _ = bank.otto.delete("/partitions/dev/readings/2027-01-20")
    idle = bank.otto.get("{trial}/report")
    expect idle.json_at("savings") == "5000.00" and idle.json_at("recommended") == "true"
    expect idle.text_at("gaps.0.partition") == "dev"
  })
}

test "the last month has trials too" {
  with_bank(bank => {
    _ = bank.add_product("cics", ["prod"])
    _ = bank.submit_levels("prod", "2999-12-31T16:00", 4, [96, 0])
    _ = bank.add_job("close", "2999-12-31T16:00", 240, 96, "2999-12-31T23:55")
    reply = bank.otto.put("/months/2999-12/trials/idea", move("close", "2999-12-31T18:00"))
    expect reply.json_at("next_month_cost") == "4600.00"
  })
}

// These count five-minute steps from the start of 31 January.
type EveningStep = Int where 192 <= it < 288
type FebruaryStep = Int where 288 <= it <= 400

type JobSteps = Int where 12 <= it <= 96
type Extra = Int where 10 <= it <= 100
type Cap = Int where 50 <= it <= 150

// prod uses 50 MSU, and more while the job runs. It also has busy hours just after the month, and
// on 20 February, which is past the end of a replay.
data MonthEnd {
  job_start: EveningStep,
  job_steps: JobSteps,
  job_msu: Extra,
  busy_start: FebruaryStep,
  busy_msu: Extra?,
  later_msu: Extra?,
}

fn clock(step: EveningStep) -> Text {
  "2027-01-31T{(step / 12).zero_pad(2)}:{(step % 12 * 5).zero_pad(2)}"
}

// What prod uses from 31 January to 2 February, if the job starts at `start`, and any cap
// lasts until the step `lifted`.
fn MonthEnd.use_with(self, start: EveningStep, cap: Cap?, lifted: Int = 3 * 288) -> List<Int> {
  var used = List<Int>(), waiting = 0
  for step in 0..3 * 288 {
    own = 50 + if @busy_start <= step < @busy_start + 48 { @busy_msu else 0 } else { 0 }
    waiting += own + if start <= step < start + @job_steps { @job_msu } else { 0 }
    running = if cap is some(most) and step < lifted {
      min(waiting, max(most, own))
    } else {
      waiting
    }

    used.push(running)
    waiting -= running
  }

  used
}

// Stores that use, and returns the estimates for January and February.
fn bills_for(bank: Bank, used: [Int]) -> (Brl, Brl) {
  expect bank.submit("prod", "2027-01-31T00:00", 5, used).status() == 204
  (estimate(bank, "2027-01"), estimate(bank, "2027-02"))
}

fn estimate(bank: Bank, month: Str) -> Brl {
  json.decode<Brl>(bank.otto.get("/months/{month}/estimate").json_at("bill.total"))
}

data Idea { new_start: EveningStep, cap: Cap? }

fn Idea.plan(self) -> Text {
  var plan = json.object().object("moves", json.object().put("close", local(clock(@new_start))))
  if @cap is some(msu) { plan = plan.object("caps", json.object().put("prod", msu)) }
  plan.finish()
}

test "savings are what the estimates show once the trial has been carried out" (
  rounds: [(MonthEnd, Idea); 6],
) {
  set_time_limit(120s)
  with_january(bank => {
    bank.add_partition("dev")
    for (end, idea) in rounds {
      _ = bank.submit_levels("prod", "2027-02-20T10:00", 4, [50 + (end.later_msu else 0)])
      (january, february) = bills_for(bank, end.use_with(end.job_start, none))
      _ = bank.add_job(
        "close",
        clock(end.job_start),
        5 * end.job_steps,
        end.job_msu,
        "2027-02-03T00:00",
      )
      reply = bank.otto.put(trial, idea.plan())
      savings = json.decode<Brl>(reply.json_at("savings"))

      // Operators lift the cap as soon as the report lets them, and that changes nothing.
      used = end.use_with(idea.new_start, idea.cap)
      if idea.cap is not none {
        until = json.decode<Time>(work_figure(reply, "prod", "cap_until"))
        lifted = until.interval - samples.at("2027-01-31T00:00").interval
        expect end.use_with(idea.new_start, idea.cap, lifted) == used
      }

      // A rise in February counts against the trial, and a fall doesn't count for it.
      (new_january, new_february) = bills_for(bank, used)
      expect savings == min(january - new_january, january + february - new_january - new_february)
    }
  })
}
