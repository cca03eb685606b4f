// Searching an organ's logbook for an entry that stands in the way of a write.
//
// A logbook can be long, and every other writer waits for a change. So a search begins in a read,
// and the change only finishes it. The entries that passed needn't be looked at again, because
// entries are never edited, and one that's posted meanwhile has a later id.
import ./access { Viewer }
import ./entry { Entry }
import ./state { State }

pub type Scope = every_entry | readings_at(Moment) | adjustments_at(Moment)

pub type Search { organ_id: Text, scope: Scope, last_passed: Text = "" }

// `objection` says how an entry stands in the way, or returns none to pass it.
pub fn begin<T: Owned>(
  state: State,
  viewer: Viewer,
  organ_id: Str,
  scope: Scope,
  objection: fn(Entry) -> T?,
) -> Search {
  var search = Search { organ_id, scope }

  // An objection isn't final yet, since its entry may be deleted before the change. Dropping it is
  // safe because the search stops short of that entry, so `finish` meets it again if it's there.
  _ = search.advance(state, viewer, objection)
  search
}

// Returns the first objection, given the same function that `begin` was. Call it in the change.
pub fn Search.finish<T: Owned>(
  take self,
  state: State,
  viewer: Viewer,
  objection: fn(Entry) -> T?,
) -> T? {
  @advance(state, viewer, objection)
}

// Passes entries, in the order that they were posted, until there's an objection.
fn Search.advance<T: Owned>(
  edit self,
  state: State,
  viewer: Viewer,
  objection: fn(Entry) -> T?,
) -> T? {
  passed = viewer.entry_key(@organ_id, @last_passed)

  // A walk through an index has rows of another type, so it needs a loop of its own.
  match @scope {
    :every_entry => for row in state.logbook.all().under(viewer.key(@organ_id)).after(passed) {
      if objection(viewer.open(row.value())) is some(found) { return found }
      @last_passed = row.key().2
    }
    :readings_at(at) | :adjustments_at(at) => {
      moment = (viewer.voicer(), @organ_id, at)
      rows = if @scope is :readings_at(_) {
        state.logbook.all_with_key(it => it.read_at, moment)
      } else {
        state.logbook.all_with_key(it => it.adjusted_at, moment)
      }

      for row in rows.after(passed) {
        if objection(viewer.open(row.value())) is some(found) { return found }
        @last_passed = row.key().2
      }
    }
  }

  none
}
