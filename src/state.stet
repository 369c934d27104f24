// The stored data, and the rules that every change to it has to pass.
import server/saved_state { Tx }
import server/store
import ./access { Role }

// A separate section of the machine. It's known only by its name, which is its key.
pub data Partition {}

// All of it belongs to one bank, so no row is private to a member.
pub type State { pub partitions: store.Table<Text, Partition> = store.Table() }
pub State is store.Tables

pub const database = saved_state.Database<State>.new()

pub State is saved_state.Stored {
  keeps_members = true

  fn rules(before: State, after: State, edit tx: Tx) {
    // A new table won't compile until it's listed here.
    State { partitions } = after

    is_contract_staff = tx.role == Role.contracts.number
    tx.guard_rule(
      "only contract staff change partitions",
      partitions.all_changes(before.partitions, (_, _, _) => is_contract_staff),
    )

    tx.guard_rule(
      "there are at most 100 partitions",
      partitions.size() <= 100,
      message: "There can be at most 100 partitions.",
    )
  }
}
