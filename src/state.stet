// The stored data, and the rules that every change to it follows.
import sha256
import server/attachments
import server/private_rows { Private }
import server/saved_state { Tx }
import server/store
import ./capacity { RateMinutes }
import ./discharge { EndVolts, IntervalSeconds, Setup }
import ./load { Amps }
import ./names
import ./reports { agrees_with, Report }

// A name that a person chooses, for a site or a string.
pub type Name = Text where 1 <= it.size <= 100 and not it.is_blank(), "must be 1 to 100 bytes"

// `owner` and `technicians` are members' ids.
pub data Site { name: Name, owner: Text, technicians: List<Text> = [] }

pub fn Site.admits(self, member: Str) -> Bool { @owner == member or @technicians.has(member) }

data SiteIndexes { owner: store.Index<Text>, person: store.Index<Text> }

SiteIndexes is store.Indexes<Text, Site> {
  fn add_keys(edit self, _id: Text, site: Site) {
    @owner.add(site.owner)
    @person.add(site.owner)
    for technician in site.technicians { @person.add(technician) }
  }
}

// A graded test of one string, with the recording that it was graded from.
pub type Test {
  pub readonly string: Name,
  pub readonly setup: Setup,
  pub readonly report: Report,
  pub readonly recording: attachments.File,
  pub readonly uploaded_by: Text,  // a member's id
  pub readonly uploaded_at: Moment,
}
  // The store also tests this of each one that it reads, so a new formula needs a new version of
  // this type.
  claim agrees_with(@report, @setup)

pub Test is store.Row, Equal

// Makes a test that's uploaded by this change.
pub fn Test.new(
  tx: Tx,
  string: Name,
  setup: Setup,
  report: Report,
  recording: attachments.File,
) -> Test {
  proved require agrees_with(report, setup)

  // This isn't a claim on the type, since older tests may be over it and still have to open.
  proved require report.outcome.corrected <= 200

  Test { string, setup, report, recording, uploaded_by: tx.user_id, uploaded_at: tx.now }
}

// Two uploads with the same key are one form that was sent twice. An index's key can't hold an
// optional, so `has_load` says whether the load's two fields mean anything.
pub data UploadKey {
  site: Text,
  string: Text,
  recording_sha256: Text,
  rate_minutes: RateMinutes,
  end_volts: EndVolts,
  interval_seconds: IntervalSeconds,
  has_load: Bool,
  load_amps: Amps,
  load_column: Text,
  ignored_hash: [u8; 32],
}

UploadKey is Ordered

fn Test.upload_key(self, site: Str) -> UploadKey {
  Setup { rate_minutes, end_volts, interval_seconds, load } = @setup
  UploadKey {
    site,
    string: @string,
    recording_sha256: @recording.sha256,
    rate_minutes,
    end_volts,
    interval_seconds,
    has_load: load is not none,
    load_amps: load?.amps else 0,
    load_column: load?.column else "",
    ignored_hash: @ignored_hash(),
  }
}

// The names can be too long for an index's key. None has a comma, and they're in the header's
// order, so the form's order makes no difference.
fn Test.ignored_hash(self) -> [u8; 32] { sha256.sha256(@report.ignored_columns.join(",")) }

// Two uploads are taken for one exactly when they have the same site, string, recording, setup and
// ignored columns. This compares the whole Setup, so a field that's added to it has to go in the
// key.
pub proof fn only_a_repeat_shares_a_key(a: Test, a_site: Str, b: Test, b_site: Str) {
  claim (a.upload_key(a_site) == b.upload_key(b_site))
    == (a_site == b_site
      and a.string == b.string
      and a.recording.sha256 == b.recording.sha256
      and a.setup == b.setup
      and a.ignored_hash() == b.ignored_hash())
}

// `history` has a site's tests by string, and then by when they were run. It trims the string's
// name, since older tests may have been saved with blanks around it.
pub data TestIndexes { history: store.Index<(Text, Text, Moment)>, upload: store.Index<UploadKey> }

pub TestIndexes is store.Indexes<(Text, Text), Private<Test>> {
  fn add_keys(edit self, _key: (Text, Text), stored: Private<Test>) {
    test = stored.read_for_index(@history)
    @history.add((stored.owner, names.trim(test.string), test.report.outcome.started_at))
    @upload.add_unique(test.upload_key(stored.owner))
  }
}

// A test's key is its site's id and its own, and its row belongs to the site. Withdrawing a test
// moves its row to `withdrawn`, which keeps it and its recording. That has no indexes, so the test
// is in no history, and its form isn't a repeat.
pub type State {
  sites: store.Table<Text, Site, store.InMemory, SiteIndexes> = store.Table(),
  pub tests: store.Table<(Text, Text), Private<Test>, store.InMemory, TestIndexes> = store.Table(),
  pub withdrawn: store.Table<(Text, Text), Private<Test>> = store.Table(),
}

pub State is store.Tables

pub const database = saved_state.Database<State>.new()

pub fn member_name(id: Str) -> Text {
  database.members().get(id)?.name else panic("members are never removed")
}

// Returns the site only to its owner or one of its technicians.
pub fn State.site_of(self, member: Str, id: Str) -> Site? {
  claim (result is not none)
    == (@sites.row(id) is some(site) and (site.owner == member or site.technicians.has(member)))
  claim if result is not none { result == @sites.row(id) }

  site = try @sites.get(id)
  if site.admits(member) { site } else { none }
}

// Returns a page of the sites that a member owns or is a technician at, each with its id.
pub fn State.sites_of(self, member: Str, cursor: Str, limit: Int) -> store.Page<(Text, Site)> {
  @sites.all_with_key(it => it.person, member).page(cursor, limit, (id, site) => (id, site))
}

pub fn State.add_site(edit self, id: Str, take site: Site) { @sites.insert(id, site) }
pub fn State.put_site(edit self, id: Str, take site: Site) { @sites.put(id, site) }

pub fn State.add_test(edit self, site: Str, id: Str, take test: Test) {
  if @is_withdrawn(site, id) { panic("an id is never used twice") }
  @tests.insert((site, id), Private(site, test))
}

// Does nothing if the test is already withdrawn.
pub fn State.withdraw(edit self, site: Str, id: Str) {
  claim @tests.row((site, id)) is none

  // No other test changes, or enters or leaves a history.
  claim every key: (Text, Text) {
    if key.0 != site or key.1 != id {
      identical(@tests.row(key), (old @tests).row(key))
        and identical(@withdrawn.row(key), (old @withdrawn).row(key))
    }
  }

  // Whoever could look this one up before finds just the same.
  claim identical(@saved_test(site, id), (old self).saved_test(site, id))

  stored = @tests.get((site, id)) else return
  @withdrawn.insert((site, id), stored)
  @tests.remove((site, id))
}

pub fn State.is_withdrawn(self, site: Str, id: Str) -> Bool { @withdrawn.has((site, id)) }

// Finds a test whether or not it was withdrawn.
pub fn State.saved_test(self, site: Str, id: Str) -> Private<Test>? {
  @tests.get((site, id)) else @withdrawn.get((site, id))
}

// Returns the id of the test in the site's history that has the same string, settings and
// recording, if any.
pub fn State.find_repeated(self, site: Str, test: Test) -> Text? {
  ((_, id), _) = try @tests.find(it => it.upload, test.upload_key(site))
  id
}

pub type History =
  store.Iter<(Text, Text), Private<Test>, store.InMemory, store.ByIndex<(Text, Text, Moment)>>

// A site's tests, or just one string's, by string and then oldest first.
pub fn State.history(self, site: Str, string: Str?) -> History {
  all = @tests.all_by(it => it.history)
  if string is some(only) { all.under((site, names.trim(only))) } else { all.under(site) }
}

pub State is saved_state.Stored {
  keeps_members = true
  keeps_files = true

  fn rules(before: State, after: State, edit tx: Tx) {
    State { sites, tests, withdrawn } = after  // A new table won't compile until it's listed here.

    by_owner = sites.all_new_values(before.sites, site => site.owner, id => id == tx.user_id)
      and sites.all_changes(before.sites, (_, previous, new) => {
        site = previous else return true
        others = site.technicians.filter(id => id != tx.user_id)
        site.owner == tx.user_id or new == Site { ..site, technicians: others }
      })

    kept_by_owner =
      tx.keeps_rule("only its owner creates or changes a site, except to leave it", by_owner)
    proved require kept_by_owner

    // Its tests would be lost with it.
    sites_stay = sites.all_changes(before.sites, (_, _, new) => new is not none)
    kept_sites_stay = tx.keeps_rule("a site is never removed", sites_stay)
    proved require kept_sites_stay

    are_fixed = withdrawn.all_old_rows(before.withdrawn, _ => false)
      and tests.all_changes(before.tests, (key, previous, new) => {
        previous is none or (new is none and withdrawn.get(key) == previous)
      })

    kept_are_fixed = tx.keeps_rule("a test is never changed or lost", are_fixed)
    proved require kept_are_fixed

    withdrawn_by_owner = withdrawn.all_changes(before.withdrawn, (key, _, _) => {
      before.sites.get(key.0)?.owner == tx.user_id and before.tests.has(key) and not tests.has(key)
    })

    kept_withdrawn_by_owner =
      tx.keeps_rule("only a site's owner withdraws a test from its history", withdrawn_by_owner)
    proved require kept_withdrawn_by_owner

    stay_out =
      tests.all_changes(before.tests, (key, _, new) => new is none or not withdrawn.has(key))

    kept_stay_out = tx.keeps_rule("a withdrawn test never comes back", stay_out)
    proved require kept_stay_out

    by_site_people = tests.all_changes(before.tests, ((site_id, _), _, new) => {
      added = new else return true
      added.owner == site_id and before.sites.get(site_id) is some(site) and site.admits(tx.user_id)
    })

    kept_by_site_people =
      tx.keeps_rule("only a site's owner and technicians add its tests", by_site_people)
    proved require kept_by_site_people

    // A request may go over a quota, so these have messages, which are sent with a 409.
    tx.guard_rule(
      "a member owns at most 10,000 sites",
      sites.count_by(it => it.owner, tx.user_id) <= 10_000,
      message: "You have too many sites.",
    )

    tx.guard_rule(
      "a site has at most 200 technicians",
      sites.all_new_values(before.sites, site => site.technicians.size, count => count <= 200),
      message: "This site has too many technicians.",
    )

    tx.guard_rule(
      "a site has at most 20,000 tests, counting those that were withdrawn",
      tests.all_changes(before.tests, ((site_id, _), _, new) => {
        new is none or tests.count_under(site_id) + withdrawn.count_under(site_id) <= 20_000
      }),
      message: "This site has too many tests.",
    )
  }
}
