// A post that has been made into an entry, and the reasons why it may still be refused.
//
// A draft is made in a read, because that can take a while. The organ or its logbook may change
// before it's saved, so it's only judged in the change that saves it.
import error
import json { Json }
import server/http { Response }
import ./access { Viewer }
import ./address { Pipe }
import ./entry { Entry }
import ./organ { Organ }
import ./search { Scope, Search }
import ./state { State }

// How far a voicer's clock may be ahead of the server's. An entry with a mistyped year would stay
// the latest, and hide all the real ones.
const clock_allowance = 5m

pub type Draft { pub readonly entry: Entry, made_from: Organ, clash_search: Search }

pub fn Draft.new(
  state: State,
  viewer: Viewer,
  id: Str,
  take organ: Organ,
  take entry: Entry,
) -> Draft {
  other_kind: Scope = if entry.readings.is_empty() {
    :readings_at(entry.at)
  } else {
    :adjustments_at(entry.at)
  }

  clash_search = search.begin(state, viewer, id, other_kind, other => entry.clash(other))
  Draft { entry, made_from: organ, clash_search }
}

pub type Refusal = pipe_removed | notes_moved | in_future | same_time(Pipe)

// The first reason that applies. `organ` is the description as it is now.
pub fn Draft.refusal(self, state: State, viewer: Viewer, organ: Organ, now: Moment) -> Refusal? {
  if not @entry.fits(organ) { return :pipe_removed }
  if @made_from.renumbered_rank(organ, @entry.ranks()) is not none { return :notes_moved }
  if @entry.at > now + clock_allowance { return :in_future }

  :same_time(try @clash_search.finish(state, viewer, other => @entry.clash(other)))
}

data ErrorReply is Json { error: Text, message: Text }

// Fails with the refusal's error, or returns it as a 4xx response. Either way, nothing is saved.
pub fn Refusal.reject(self) -> Response {
  match self {
    :pipe_removed =>
      fail error.bad_request("names a pipe that has just been removed", code: "no_pipe")
    :notes_moved =>
      fail error.conflict("names a rank whose notes have just been moved", code: "notes_moved")
    :in_future => fail error.with_field(error.bad_request("can't be in the future"), "at")

    // An Error's message is logged, so it can't have a rank's name in it.
    :same_time(pipe) => {
      message = "{pipe.rank} pipe {pipe.number} can't be read and adjusted at the same moment, "
        + "so give an earlier or later time"
      http.json(409, json.encode(ErrorReply { error: "same_time", message }))
    }
  }
}
