// The stored map, and the rules that every change to it has to follow.
import server/saved_state { Tx }
import server/store

pub data Landmark { name: Text }

pub type State {
  pub readonly version: Int = 0,
  pub readonly last_id: Int = 0,
  pub landmarks: store.Table<Int, Landmark> = store.Table(),
}

pub State is store.Tables

pub const database = saved_state.Database<State>.new()

// Starts the next version of the map, and returns its number.
pub fn State.new_version(edit self) -> Int {
  @version += 1
  @version
}

// Ids are short because people read and type them. They aren't secrets.
pub fn State.new_id(edit self) -> Int {
  @last_id += 1
  @last_id
}

pub State is saved_state.Stored {
  keeps_members = true

  fn rules(before: State, after: State, edit tx: Tx) {
    State { version, last_id, landmarks: _ } = after

    counts_up = version >= before.version and last_id >= before.last_id
    tx.guard_rule("no version or id is used twice", counts_up)
  }
}
