// The stored data, and the rules that every change to it has to pass.
import error
import json { Json }
import time
import server/saved_state { Tx }
import server/store
import ./access { Role }
import ./calendar { intervals_per_day }
import ./names { Name }
import ./pricing { Tiers }
import ./usage { Msu }

// A separate section of the machine. It's known only by its name, which is its key.
pub data Partition {}

// A partition that was listed twice would be charged for twice.
pub type PartitionNames = List<Name>
  where it.size >= 1 and Set.of(it).size == it.size,
    "must name at least one partition, and none twice"

pub data Product is Json { partitions: PartitionNames, tiers: Tiers }

// A partition's use in each interval of one day, or none where there's no reading.
pub data Day { msu: List<Msu?> } where msu.size == intervals_per_day

pub fn Day.unread() -> Day { Day { msu: List.filled(intervals_per_day, none) } }

// All of it belongs to one bank, so no row is private to a member.
pub data State {
  partitions: store.Table<Text, Partition> = store.Table(),
  products: store.Table<Text, Product> = store.Table(),
  readings: store.Table<(Text, time.Date), Day> = store.Table(),  // by partition and date
}

pub State is store.Tables

pub const database = saved_state.Database<State>.new()

// Refuses a request whose `field` names a partition that doesn't exist.
pub fn State.check_partition(self, name: Str, field: Str) {
  if not @partitions.has(name) {
    fail error.with_field(
      error.conflict("there is no such partition", code: "unknown_partition"),
      field,
    )
  }
}

pub State is saved_state.Stored {
  keeps_members = true

  fn rules(before: State, after: State, edit tx: Tx) {
    // A new table won't compile until it's listed here. Give it a rule in each function below.
    State { partitions: _, products: _, readings: _ } = after

    guard_roles(before, after, edit tx)
    guard_references(before, after, edit tx)
    guard_quotas(after, edit tx)
  }
}

// The routes already refuse the wrong role, so these only act if one of them has a bug.
fn guard_roles(before: State, after: State, edit tx: Tx) {
  is_contract_staff = tx.role == Role.contracts.number
  tx.guard_rule(
    "only contract staff change contracts",
    after.partitions.all_changes(before.partitions, (_, _, _) => is_contract_staff)
      and after.products.all_changes(before.products, (_, _, _) => is_contract_staff),
  )

  is_operator = tx.role == Role.operator.number
  tx.guard_rule(
    "only operators change operations",
    after.readings.all_changes(before.readings, (_, _, _) => is_operator),
  )
}

fn guard_references(before: State, after: State, edit tx: Tx) {
  tx.guard_rule(
    "rows refer to partitions that exist",
    after.readings.all_changes(before.readings, ((name, _), _, _) => after.partitions.has(name))
      and after.products.all_new_values(
        before.products,
        product => product.partitions,
        names => names.all(name => after.partitions.has(name)),
      ),
  )

  tx.guard_rule(
    "a partition that's in use stays",
    after.partitions.all_changes(
      before.partitions,
      (name, _, row) => row is not none or not after.uses_partition(name),
    ),
    message: "The partition is still in use.",
  )
}

fn State.uses_partition(self, name: Str) -> Bool {
  @readings.count_under(name) > 0
    or @products.all().values().any(product => product.partitions.has(name))
}

fn guard_quotas(state: State, edit tx: Tx) {
  tx.guard_rule(
    "the quota of partitions",
    state.partitions.size() <= 100,
    message: "There can be at most 100 partitions.",
  )

  tx.guard_rule(
    "the quota of products",
    state.products.size() <= 200,
    message: "There can be at most 200 products.",
  )

  tx.guard_rule(
    "the quota of readings",
    state.readings.size() <= 100_000,
    message: "There can be at most 100,000 days of readings, over all partitions.",
  )
}
