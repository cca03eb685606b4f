// An older build let a pipe be read and adjusted at the same moment, so a logbook may have such
// pairs. No route makes one now, so scenes put them straight in the store.
import time
import server/private_rows { Private }
import server/rules
import server/saved_state
import server/scenarios { kill, run_command, start }
import ../access
import ../entry { Entry }
import ../state { database }
import ./calendar

// Stores a post with no check of its time. `post` is given a time that's free, and its entry is
// then moved to `at`.
pub fn store_as_old(at: Moment, post: fn(Moment)) {
  post(calendar.moment("2000-01-01T00:00:00Z"))
  kill()
  expect run_command("AT={at}", program: "redate").exit_code == 0
  start([])
}

// A program that edits the store while the server is down. It moves the only voicer's last entry to
// the time in AT.
pub fn redate_last_entry(_name: Str) -> u8 {
  at = time.parse(Env.get("AT") else "") else return 2
  store = database.open() catch _ { return 1 }
  operator = store.operator()
  with saved_state.Store = take store {
    database.change(rules.no_caller(), (state, tx) => {
      (voicer, organ, id) = state.logbook.all().keys().max_by(key => key.2) else panic("it has one")
      tx.act_for(operator, voicer)
      stored = state.logbook.get((voicer, organ, id)) else panic("that's its key")
      moved = Entry { ..access.writer_for(tx).open(stored), at }
      state.logbook.remove((voicer, organ, id))
      state.logbook.insert((voicer, organ, tx.new_id()), Private(voicer, moved))
    }) catch _ {
      return 1
    }
  }

  0
}
