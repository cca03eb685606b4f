// The stored data, and the rules that it follows. Rows are kept in memory, and each change is
// synced to a log on disk before its response is sent.
import server/private_rows { Private }
import server/saved_state { Tx }
import server/store
import ./organ { Organ }

const max_organs = 200

// Every key begins with the voicer who owns the row, and rows can only be read through access.stet.
pub type State {
  pub organs: store.Table<(Text, Text), Private<Organ>> = store.Table(),  // by voicer and id
}

pub State is store.Tables

pub const database = saved_state.Database<State>.new()

// Deletes all that a voicer who has left had stored. The library calls it as that voicer.
pub fn State.remove_member(edit self, edit tx: Tx, _member_id: Str) {
  State { organs: _ } = self  // A new table won't compile until it's listed here.
  _ = @organs.remove_range(:under(tx.user_id))
}

pub State is saved_state.Stored {
  keeps_members = true

  // This runs after every change. If a rule is broken, nothing is saved.
  fn rules(before: State, after: State, edit tx: Tx) {
    State { organs } = after  // A new table won't compile until it's listed here.

    only_own_organs = organs.all_changes(before.organs, ((voicer, _), _, _) => voicer == tx.user_id)
      and organs.all_new_values(before.organs, row => row.owner, id => id == tx.user_id)
    tx.guard_rule("a voicer can change only their own organs", only_own_organs)

    tx.guard_rule(
      "a voicer has at most 200 organs",
      organs.count_under(tx.user_id) <= max_organs,
      message: "You have too many organs.",
    )
  }
}
