// These tests break each rule in `State.rules` on purpose. The routes never do, so nothing else
// would notice if a rule were weakened or removed.
import ./samples

// Returns whether the rules let `user_id` make this edit, starting from a State in which Ann has
// one organ, with a link and one entry.
fn is_allowed(user_id: Str, make_edit: fn(edit State)) -> Bool {
  var before = State {}
  add_organ(edit before, "ann", 0)
  before.links.put(("ann", "0"), Link { hash: [0; 32] })
  before.logbook.put(("ann", "0", "first"), blank_entry("ann"))
  var after = copy before, tx = saved_state.fake_tx(user_id, Moment.epoch())
  make_edit(edit after)
  saved_state.run_rules(before, after, edit tx)
  tx.broken_rule is none
}

fn add_organ(edit state: State, voicer: Str, number: Int) {
  state.organs.put((voicer, "{number}"), Private(voicer, samples.organ()))
}

fn blank_entry(voicer: Str, remark: Str = "") -> Private<Entry> {
  Private(voicer, Entry { at: Moment.epoch(), remark })
}

fn remove_anns_organ(edit state: State) {
  state.organs.remove(("ann", "0"))
  state.links.remove(("ann", "0"))
  state.logbook.remove(("ann", "0", "first"))
}

test "a voicer can change only their own organs" {
  expect is_allowed("ann", state => remove_anns_organ(edit state))
  expect not is_allowed("bo", state => remove_anns_organ(edit state))
  expect not is_allowed("bo", state => add_organ(edit state, "ann", 1))

  planted = Private("ann", samples.organ())
  expect not is_allowed("bo", state => state.organs.insert(("bo", "1"), planted))
}

test "a voicer can change only their own logbooks" {
  expect is_allowed("ann", state => state.logbook.remove(("ann", "0", "first")))
  expect not is_allowed("bo", state => state.logbook.remove(("ann", "0", "first")))
  expect not is_allowed("ann", state => state.logbook.put(("ann", "0", "new"), blank_entry("bo")))
}

test "a voicer can change only their own links" {
  expect is_allowed("ann", state => state.links.put(("ann", "0"), Link { hash: [1; 32] }))
  expect not is_allowed("bo", state => state.links.put(("ann", "0"), Link { hash: [1; 32] }))
}

test "every link belongs to an organ" {
  expect not is_allowed("ann", state => state.links.put(("ann", "1"), Link { hash: [1; 32] }))
  expect not is_allowed("ann", state => {
    state.organs.remove(("ann", "0"))
    state.logbook.remove(("ann", "0", "first"))
  })
}

test "an entry is never edited" {
  edited = blank_entry("ann", "edited")
  expect is_allowed("ann", state => state.logbook.put(("ann", "0", "new"), edited))
  expect not is_allowed("ann", state => state.logbook.put(("ann", "0", "first"), edited))
}

test "every entry belongs to an organ" {
  expect not is_allowed("ann", state => {
    state.organs.remove(("ann", "0"))
    state.links.remove(("ann", "0"))
  })

  expect not is_allowed("ann", state => state.logbook.put(("ann", "1", "new"), blank_entry("ann")))
}

fn add_entries(edit state: State, count: Int) {
  for i in 0..count { state.logbook.put(("ann", "0", "{i}"), blank_entry("ann")) }
}

test "a voicer has at most 20,000 entries" {
  expect is_allowed("ann", state => add_entries(edit state, 19_999))
  expect not is_allowed("ann", state => add_entries(edit state, 20_000))
}

test "a voicer has at most 200 organs" {
  expect is_allowed("ann", state => for i in 1..200 { add_organ(edit state, "ann", i) })
  expect not is_allowed("ann", state => for i in 1..201 { add_organ(edit state, "ann", i) })
}

test "a removed voicer's records are deleted, and nobody else's are" {
  var state = State {}, tx = saved_state.fake_tx("ann", Moment.epoch())
  for voicer in ["ann", "bo"] {
    add_organ(edit state, voicer, 0)
    state.logbook.put((voicer, "0", "first"), blank_entry(voicer))
    state.links.put((voicer, "0"), Link { hash: [voicer[0]; 32] })
  }

  state.remove_member(edit tx, "ann")
  expect state.organs.all().keys() == [("bo", "0")] and state.links.all().keys() == [("bo", "0")]
  expect state.logbook.all().keys() == [("bo", "0", "first")]
}
