// The stored data, and the rules that it follows. Rows are kept in memory, and each change is
// synced to a log on disk before its response is sent.
import server/private_rows { Private }
import server/saved_state { Tx }
import server/store
import ./entry { Entry }
import ./organ { Organ }

// What one voicer may store. A record is what one entry says about one pipe.
const max_organs = 200
const max_entries = 20_000  // Few enough to delete in one change.
const max_records = 4_000_000

pub type OrganKey = (Text, Text)        // The voicer and the organ's id.
pub type EntryKey = (Text, Text, Text)  // The voicer, the organ's id and the entry's id.

pub data LogbookIndexes {
  records: store.Index<Text>,
  read_at: store.Index<(Text, Text, Moment)>,  // by the voicer, the organ's id and the time
  adjusted_at: store.Index<(Text, Text, Moment)>,
}

pub LogbookIndexes is store.Indexes<EntryKey, Private<Entry>> {
  fn add_keys(edit self, key: EntryKey, stored: Private<Entry>) {
    entry = stored.read_for_index(@records)
    @records.add_amount(key.0, entry.pipes_read() + entry.pipes_adjusted())
    if not entry.readings.is_empty() { @read_at.add((key.0, key.1, entry.at)) }
    if not entry.adjusted.is_empty() { @adjusted_at.add((key.0, key.1, entry.at)) }
  }
}

// The church's link to an organ's summary. Only the hash of its token is kept.
pub data Link { hash: [u8; 32] }
pub data LinkIndexes { hash: store.Index<[u8; 32]> }

pub LinkIndexes is store.Indexes<OrganKey, Link> {
  fn add_keys(edit self, _key: OrganKey, link: Link) { @hash.add_unique(link.hash) }
}

// Every key begins with the voicer who owns the row, and Private rows are read by access.stet.
pub type State {
  pub organs: store.Table<OrganKey, Private<Organ>> = store.Table(),
  pub links: store.Table<OrganKey, Link, store.InMemory, LinkIndexes> = store.Table(),
  pub logbook: store.Table<EntryKey, Private<Entry>, store.InMemory, LogbookIndexes> =
    store.Table(),
}

pub State is store.Tables

pub const database = saved_state.Database<State>.new()

// Deletes all that a voicer who has left had stored. The library calls it as that voicer.
pub fn State.remove_member(edit self, edit tx: Tx, _member_id: Str) {
  // A new table won't compile until it's listed here.
  State { organs: _, links: _, logbook: _ } = self
  _ = @organs.remove_range(:under(tx.user_id))
  _ = @links.remove_range(:under(tx.user_id))
  _ = @logbook.remove_range(:under(tx.user_id))
}

pub State is saved_state.Stored {
  keeps_members = true

  // This runs after every change. If a rule is broken, nothing is saved. It's also proved that no
  // route can break one, apart from the quotas, which refuse a request here.
  fn rules(before: State, after: State, edit tx: Tx) {
    State { organs, links, logbook } = after  // A new table won't compile until it's listed here.

    only_own_organs = organs.all_changes(before.organs, ((voicer, _), _, _) => voicer == tx.user_id)
      and organs.all_new_values(before.organs, row => row.owner, id => id == tx.user_id)
    kept_only_own_organs =
      tx.keeps_rule("a voicer can change only their own organs", only_own_organs)
    proved require kept_only_own_organs

    only_own_links = links.all_changes(before.links, ((voicer, _), _, _) => voicer == tx.user_id)
    kept_only_own_links = tx.keeps_rule("a voicer can change only their own links", only_own_links)
    proved require kept_only_own_links

    no_stray_links = links.all_changes(
      before.links,
      (key, _, now) => now is none or organs.has(key),
    ) and organs.all_changes(before.organs, (key, _, now) => now is not none or not links.has(key))
    kept_no_stray_links = tx.keeps_rule("every link belongs to an organ", no_stray_links)
    proved require kept_no_stray_links

    only_own_entries = logbook.all_changes(before.logbook, (key, _, _) => key.0 == tx.user_id)
      and logbook.all_new_values(before.logbook, row => row.owner, id => id == tx.user_id)
    kept_only_own_entries =
      tx.keeps_rule("a voicer can change only their own logbooks", only_own_entries)
    proved require kept_only_own_entries

    never_edited = logbook.all_changes(before.logbook, (_, was, now) => was is none or now is none)
    kept_never_edited = tx.keeps_rule("an entry is never edited", never_edited)
    proved require kept_never_edited

    has_organ = logbook.all_changes(before.logbook, ((voicer, id, _), _, now) => {
      now is none or organs.has((voicer, id))
    })

    none_left = organs.all_changes(before.organs, (key, _, now) => {
      now is not none or logbook.count_under(key) == 0
    })

    kept_with_organ = tx.keeps_rule("every entry belongs to an organ", has_organ and none_left)
    proved require kept_with_organ

    tx.guard_rule(
      "a voicer's logbooks are within their quota",
      logbook.count_under(tx.user_id) <= max_entries
        and logbook.sum_by(it => it.records, tx.user_id) <= max_records,
      message: "Your logbooks are full.",
    )

    tx.guard_rule(
      "a voicer has at most 200 organs",
      organs.count_under(tx.user_id) <= max_organs,
      message: "You have too many organs.",
    )
  }
}
