// Who may do what. Handlers look inside rows only through these functions, and don't test the
// caller themselves.
//
// A voicer may do anything with their own organs. Whoever has an organ's link may see its
// summary.

import error
import sha256
import server/http
import server/members
import server/private_rows { Private, Reader }
import server/saved_state { Tx }
import ./analysis
import ./entry { Entry }
import ./organ { Organ }
import ./state { State }
import ./summary { Summary }

// Who is asking. The field is private, so that handlers can't test a role or read a row themselves.
pub check Viewer { reader: Reader }

pub fn viewer_for(caller: http.SignedIn<Text>) -> Viewer {
  claim result.reader.owner == caller.id

  Viewer { reader: private_rows.read_as(caller.id) }
}

// Who a change is for, which a handler can't set. Use this inside a change, so that a proof of the
// rules knows it too.
pub fn writer_for(tx: Tx) -> Viewer {
  claim result.reader.owner == tx.user_id

  Viewer { reader: private_rows.read_as(tx.user_id) }
}

// The voicer whose rows the viewer works with.
pub fn Viewer.voicer(self) -> Str { @reader.owner }

// The key of one of their organs.
pub fn Viewer.key(self, organ_id: Str) -> (Text, Text) { (@voicer(), organ_id) }

// The key of an entry in that organ's logbook.
pub fn Viewer.entry_key(self, organ_id: Str, entry_id: Str) -> (Text, Text, Text) {
  (@voicer(), organ_id, entry_id)
}

// Looks inside a row that was found under one of the viewer's keys.
pub fn Viewer.open<T>(self, stored: Private<T>) -> read T {
  stored.read(@reader) else panic("a row is kept under its owner's key")
}

// Someone else's organ gets 404, as if it didn't exist.
pub fn organ(state: State, viewer: Viewer, id: Str) -> Organ {
  claim fails == (state.organs.row((viewer.reader.owner, id)) is none)
  claim if succeeds {
    identical(state.organs.row((viewer.reader.owner, id))?.read(viewer.reader), some(result))
  }

  stored = error.found(state.organs.get(viewer.key(id)))
  viewer.open(stored)
}

// For the claims, the entry with this id in one of the viewer's organs.
pub spec fn entry_in(state: State, viewer: Viewer, organ_id: Text, entry_id: Text) -> Entry? {
  (try state.logbook.row((viewer.reader.owner, organ_id, entry_id))).read(viewer.reader)
}

// Calls `visit` with the id and the contents of each entry in an organ's logbook, in the order that
// they were posted.
pub fn each_entry<E>(state: State, viewer: Viewer, organ_id: Str, visit: fn(Str, Entry) fails E) {
  for row in state.logbook.all().under(viewer.key(organ_id)) {
    visit(row.key().2, viewer.open(row.value()))
  }
}

pub fn token_hash(token: Str) -> [u8; 32] { sha256.sha256(token) }

// This returns the summary and not a Viewer, which could read all of the voicer's records.
pub fn summary_for_link(state: State, voicers: members.Members, token: Str) -> Summary {
  // It's the summary of the organ whose link is stored with this token's hash.
  claim before analysis.summary_for(_, viewer, organ_id) {
    state.links.row((viewer.reader.owner, organ_id))?.hash == sha256.sha256(token)
  }

  claim if succeeds {
    any analysis.summary_for(_, _, _) returned made { identical(made, result) }
  }

  ((voicer, id), _) = error.found(state.links.find(it => it.hash, token_hash(token)))

  // A voicer's rows are only deleted a moment after they leave.
  _ = error.found(voicers.get(voicer))
  analysis.summary_for(state, Viewer { reader: private_rows.read_as(voicer) }, id)
}
