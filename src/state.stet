// What the server saves, and the rules that it follows. Rows are held in memory, and each change is
// synced to a log on disk before the reply is sent.
import server/members
import server/private_rows { Private }
import server/saved_state
import server/store
import ../share/answers { Answer }
import ../share/cutoffs { Deadline }
import ../share/events { Event }
import ../share/recovery { Details, Ending }
import ../share/skipper { Phone, Profile, Report }
import ./alerting
import ./log_rules
import ./names
import ./roles { Role }
import ./rules

// A form shows the message that follows each `where`.
pub type UserName = Text
  where not it.is_blank() and it.char_count() <= 100, "Enter a name of up to 100 characters."

pub data Recovery {
  details: Details,
  deadline: Deadline,
  open_since: Moment,
  booking: Booking? = none,
  ending: Ending? = none,
}

// The confirmed boat. A recovery has room for just one.
pub data Booking { skipper_id: Text, at: Moment, lead_id: Text }

// A skipper's place on one call sheet. Their cutoff isn't saved, so it can't fall out of date.
pub data Listing {
  profile: Profile,
  answer: Answer = :not_called,
  said_yes_at: Moment? = none,
  notice_changed_at: Moment? = none,
  last_call: Call? = none,
}

// `at` is when it was saved.
pub data Call { at: Moment, caller_id: Text, report: Report }

pub data Entry { at: Moment, author_id: Text, event: Event }

pub type Entries = store.Table<(Text, Text), Entry, store.InMemory, EntryIndexes>

// Both are by recovery. A yes is a call that ended in one, or a confirmation, and is also by the
// skipper's name and boat.
pub data EntryIndexes { reopenings: store.Index<Text>, yeses: store.Index<(Text, Text, Text)> }

pub EntryIndexes is store.Indexes<(Text, Text), Entry> {
  fn add_keys(edit self, key: (Text, Text), entry: Entry) {
    match entry.event {
      :reopened => @reopenings.add(key.0)
      :confirmed(skipper) => @yeses.add(yes_key(key.0, skipper))
      :called(skipper, report) if report.outcome is :yes => @yeses.add(yes_key(key.0, skipper))
      else => {}
    }
  }
}

pub fn yes_key(recovery_id: Str, skipper: Profile) -> (Text, Text, Text) {
  (name, boat) = names.identity(skipper)
  (recovery_id, name, boat)
}

// A recovery's id, and an alert's topic.
pub type AlertKey = (Text, Text)

// An alert that stands. If it ends and comes back, it has a new id.
pub data Raised { id: Text, since: Moment, mailings: List<Mailing> = [] }

// Until it's sent, this has one job in the outbox.
pub data Mailing { member_id: Text, queued_at: Moment, sent_at: Moment? = none }

pub fn Raised.mailing_to(self, member_id: Str) -> Mailing? {
  copy @mailings.first_where(it => it.member_id == member_id)
}

pub type State {
  // By user id. Show these to others, and not email addresses.
  pub names: store.Table<Text, UserName> = store.Table(),
  pub recoveries: store.Table<Text, Recovery> = store.Table(),  // by id

  // These are by the recovery's id and then their own, which sorts in the order they were added.
  pub listings: store.Table<(Text, Text), Listing> = store.Table(),
  pub phones: store.Table<(Text, Text), Private<Phone>> = store.Table(),  // by listing
  pub log: Entries = store.Table(),

  pub on_duty: store.Table<Text, Moment> = store.Table(),  // By user id, with when they came on.
  pub alerts: store.Table<AlertKey, Raised> = store.Table(),
}

pub State is store.Tables

pub const database = saved_state.Database<State>.new()

// Users sign in with an email address that they've shown is theirs. Their session is in a cookie.
pub const store_options: saved_state.Options = saved_state.Options {
  members: members.Options {
    token_transport: :cookie,
    names: :confirmed_emails,
    // So that an admin who leaves can be removed by another. Any admin can then demote or disable
    // the rest, so say that in your README.
    top_role: Role.admin.rank(),
  },
}

pub State is saved_state.Stored {
  keeps_members = true
  keeps_jobs = true
  staff_role = Role.lead.rank()  // The lowest rank for an export that takes `Staff`.

  fn add_to_change(before: State, edit after: State, edit tx: saved_state.Tx) {
    for key in alerting.ended_by_change(before, after, tx.now) { after.alerts.remove(key) }
  }

  // This runs after every change, whichever mutation made it. If a rule is broken, nothing is
  // saved. `stet prove` also shows that no mutation can break one, and state.tests tries each.
  fn rules(before: State, after: State, edit tx: saved_state.Tx) {
    // A new table won't compile until it's listed here, so that it isn't left without a rule.
    State { names: _, recoveries: _, listings: _, phones: _, log: _, on_duty: _, alerts: _ } = after

    tx.guard_rule("only a lead can set someone else's name", rules.names_are_own(before, after, tx))

    kept_leads = tx.keeps_rule(
      "only a lead opens or changes a recovery, and none is deleted",
      rules.leads_change_recoveries(before, after, tx),
    )
    proved require kept_leads

    kept_pilots = tx.keeps_rule(
      "an observer changes nothing on a call sheet",
      rules.pilots_work_sheets(before, after, tx),
    )
    proved require kept_pilots

    kept_honest = tx.keeps_rule(
      "the log only grows, with true names and times",
      log_rules.log_is_honest(before, after, tx),
    )
    proved require kept_honest

    kept_recent = tx.keeps_rule(
      "a call was made in the 24 hours before it's saved",
      log_rules.calls_are_recent(before, after),
    )
    proved require kept_recent

    kept_logged = tx.keeps_rule(
      "every change to a recovery is in its log",
      log_rules.changes_are_logged(before, after),
    )
    proved require kept_logged

    kept_one_boat = tx.keeps_rule(
      "a confirmed boat is released before another is confirmed",
      rules.boat_is_not_replaced(before, after),
    )
    proved require kept_one_boat

    kept_in_time = tx.keeps_rule(
      "a boat is only confirmed in time, and not if it has refused",
      rules.boats_are_confirmed_in_time(before, after, tx),
    )
    proved require kept_in_time

    kept_listed = tx.keeps_rule(
      "the confirmed skipper stays on the sheet, under the same name and boat",
      rules.confirmed_skipper_is_listed(before, after),
    )
    proved require kept_listed

    kept_notice = tx.keeps_rule(
      "the confirmed skipper's notice runs from their latest promise",
      rules.notice_runs_from_latest_promise(before, after, tx),
    )
    proved require kept_notice

    kept_dated = tx.keeps_rule(
      "a yes or a new notice is dated when it's saved",
      rules.promises_are_dated_when_made(before, after, tx),
    )
    proved require kept_dated

    kept_restored = tx.keeps_rule(
      "a release or a reopening puts a shortened notice back, and changes no other hours",
      rules.early_starts_are_undone(before, after),
    )
    proved require kept_restored

    kept_refusal = tx.keeps_rule(
      "a refusal stays on the sheet until a later call changes it",
      rules.refusals_stand(before, after, tx),
    )
    proved require kept_refusal

    kept_order = tx.keeps_rule(
      "an older call replaces no answer and no call",
      rules.older_calls_hide_nothing(before, after),
    )
    proved require kept_order

    kept_closed = tx.keeps_rule(
      "a closed recovery doesn't change until it's reopened",
      rules.closed_recoveries_rest(before, after),
    )
    proved require kept_closed

    kept_answers = tx.keeps_rule(
      "an answer changes only by a logged call, confirmation or release",
      rules.answers_have_a_cause(before, after, tx),
    )
    proved require kept_answers

    kept_skipper = tx.keeps_rule(
      "an answer never passes to another skipper or boat",
      rules.answers_keep_their_skipper(before, after),
    )
    proved require kept_skipper

    kept_described = tx.keeps_rule(
      "the log says what each change was",
      log_rules.changes_are_described(before, after, tx),
    )
    proved require kept_described

    kept_true = tx.keeps_rule(
      "the log says nothing that didn't happen",
      log_rules.entries_are_true(before, after, tx),
    )
    proved require kept_true

    kept_once = tx.keeps_rule(
      "a skipper and boat are on a sheet once",
      rules.skippers_are_listed_once(before, after),
    )
    proved require kept_once

    kept_by_name = tx.keeps_rule(
      "a skipper who has refused is refused on any row that takes their name",
      rules.refusals_follow_the_name(before, after),
    )
    proved require kept_by_name

    kept_duty = tx.keeps_rule(
      "only a pilot, a lead or an admin goes on duty, and by their own choice",
      rules.duty_is_chosen(before, after, tx),
    )
    proved require kept_duty

    kept_apart = tx.keeps_rule(
      "duty changes no recovery or log",
      rules.duty_leaves_sheets_alone(before, after),
    )
    proved require kept_apart

    tx.guard_rule("nobody is mailed an alert twice", rules.alerts_are_mailed_once(before, after))

    tx.guard_rule(
      "a new entry goes at the end of its log",
      log_rules.entries_go_last(before, after),
    )
  }
}
