// A service that keeps pitch readings for organ pipes, and picks out the pipes that really drift.
//
// What must never happen, and what stops it:
// - Temperature, an adjustment or an intended offset makes work, or real drift doesn't. The claims
//   on `findings.assess_rank` rule those out.
// - A pipe is called steady on less than 24 hours of readings. A claim there rules that out too.
// - Retuning some pipes changes the verdict on others, or counts as a shift of their rank.
//   `findings.retuning_spares_other_pipes` and `findings.only_own_changes_count` rule those out.
// - Temperature, an offset or an adjustment makes a slip, or a pipe needs work without one.
//   `lapses.every_lapse_is_real` and `lapses.work_has_a_slip` rule those out.
// - Retuning after the last reading changes the track record. That's made from observations, which
//   `drift.retuning_keeps_the_observations` says stay the same, and from repairs, of which
//   `analysis.observations_in` claims to pass on none that late.
// - Marking a repair changes a verdict, or hides a later lapse.
//   `findings.repairs_change_no_finding`, `drift.repairs_keep_the_observations` and
//   `track_record.a_repair_hides_nothing_later` rule those out.
// - A reading or an adjustment misses its pipe, or reaches another. The claims in address.stet,
//   posts.stet, sorting.stet and analysis.stet follow it from the post to the finding.
// - A post gives a pipe a reading and an adjustment at one moment. `logbook.add_entry` saves every
//   post, and in the same change `Draft.refusal` looks for that by `Entry.clash`, which is proved
//   to find it.
// - A client's stray null adjusts a whole rank, or every rank of a mixture. The claims on
//   `NewAdjustment.entry` rule those out.
// - Resizing a rank leaves its readings with other notes. `Organ.renumbered_rank` is proved to find
//   that, for an amendment and for a post that overlaps one.
// - A shared pipe is counted twice. address.stet turns stops and keys into pipes before anything is
//   stored, and the claims on `work_list.ranked_jobs` and `analysis.summary_for` cover the
//   counting.
// - A job says sharp of a pipe that drifted flat. A claim on `work_list.ranked_jobs` rules that
//   out.
// - A misspelt name in a query is ignored. Each route that has a query gets it from `query.read`.
// - The church is given a percentage while half or more of the pipes can't be judged. A claim on
//   `summary.summarize` rules that out.
// - Someone reads another voicer's records. The first claim below and access.stet's refuse that.
// - Someone changes another voicer's records. `State.rules` is proved for every route.
// - Someone joins without the join code. The claims in joining.stet, on `accounts.join` and below
//   rule that out.
// - One voicer's slow post or amendment holds up everyone's writes. The last claim below and
//   test/neighbours.py keep that work out of the store's changes.

import cores
import settings
import system
import server/account
import server/auth
import server/config
import server/http
import server/members
import server/private_rows
import server/saved_state
import ./access
import ./accounts
import ./address
import ./church
import ./joining
import ./logbook
import ./organs
import ./reports
import ./state { database }

// A saved row can only be read for its owner, once they've signed in or in a change that's made
// for them, or to make the summary that a church's link is for. That takes this claim and those in
// access.stet.
claim never uses private_rows.read_as except [
  access.viewer_for,
  access.writer_for,
  access.summary_for_link,
]

// Only `accounts.join` signs anyone up, and it claims to check the join code first. package.stet
// rules out the library's other ways to make an account.
claim never uses account.sign_up_with_rules except [accounts.join]

// Finding an address's pipes can take a while, and every other writer waits for a change. So it's
// only ever done in a read.
claim before address.pipes_at(_, _) inside saved_state.Database.read { true }

fn add_routes(edit router: http.Router<Text>) {
  accounts.add_routes(edit router)
  organs.add_routes(edit router)
  logbook.add_routes(edit router)
  reports.add_routes(edit router)
  church.add_routes(edit router)
  router.health("/healthz", () => true)
}

fn sign_in(request: http.SignInRequest) -> auth.SignIn<Text> {
  members.identify_caller(request, database.members())
}

const http_config = http.Config {
  max_body: 65_536,
  logged_params: ["id"],  // The log shows each write's :id, so it mustn't be a secret.
}

// HOSTS lists the names that the server answers to, DATA is the folder for its data, and JOIN_CODE
// is what a new voicer has to send.
fn main() {
  system.private_file_modes()  // so that this machine's other users can't read what it saves
  host = settings.host("HOST") else "127.0.0.1"
  port = settings.port("PORT") else 8080

  // Check the settings first, since opening the data may upgrade it, and that can't be undone.
  http_config.validate(host)
  policy = joining.Policy.from_settings()
  with saved_state.Store = database.open(), settings.Given = settings.give(policy) {
    // Up to four cores serve requests, and share the store.
    cores.each(config.core_count(port), _ => {
      http.serve(
        host,
        port,
        http_config,
        sign_in,
        http.coded_errors,
        add_routes,
        store: database.upkeep(),
      )
    })
  }
}
