// Who may do what. Handlers look inside rows only through these functions, and don't test the
// caller themselves.
//
// A voicer may do anything with their own organs.

import error
import server/http
import server/private_rows { Reader }
import server/saved_state { Tx }
import ./organ { Organ }
import ./state { State }

// Who is asking. The field is private, so that handlers can't test a role or read a row themselves.
pub check Viewer { reader: Reader }

pub fn viewer_for(caller: http.SignedIn<Text>) -> Viewer {
  claim result.reader.owner == caller.id

  Viewer { reader: private_rows.read_as(caller.id) }
}

// Who a change is for, which a handler can't set. Use this inside a change, so that a proof of the
// rules knows it too.
pub fn writer_for(tx: Tx) -> Viewer {
  claim result.reader.owner == tx.user_id

  Viewer { reader: private_rows.read_as(tx.user_id) }
}

// The voicer whose rows the viewer works with.
pub fn Viewer.voicer(self) -> Str { @reader.owner }

// The key of one of their organs.
pub fn Viewer.key(self, organ_id: Str) -> (Text, Text) { (@voicer(), organ_id) }

// Someone else's organ gets 404, as if it didn't exist.
pub fn organ(state: State, viewer: Viewer, id: Str) -> Organ {
  stored = error.found(state.organs.get(viewer.key(id)))
  error.found(stored.read(viewer.reader))
}
