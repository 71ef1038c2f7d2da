// Types calls in, in every order and up to hours late, and compares the sheet with what was said.
// This calls the mutations directly, since a scene is too slow for so many.
import calls { Seen }
import server/backend
import server/saved_state { Tx }
import ../share/answers { Answer }
import ../share/outlook
import ../share/recovery { Details }
import ../share/sheet { Sheet }
import ./boats { Offer, Release }
import ./calling { Callee }
import ./closing
import ./recoveries { Opening }
import ./roles { Role }
import ./sheets
import ./state { State }
import ./team { contact, march }

type Step = call(said: Outcome, late_by: Duration) | reopen | confirm | release | rule_out

// An hour passes before each step, so these fall just before the last one, or the one before it.
fn steps() -> List<Step> {
  var all: List<Step> = [:reopen, :confirm, :release, :rule_out]
  for said in [Outcome.yes, :maybe, :refused] {
    for late_by in [0s, 1h + 1m, 2h + 2m] { all.push(:call(said, late_by)) }
  }

  all
}

data Model {
  answer: Answer = :not_called,
  is_booked: Bool = false,
  refusals: List<Moment> = [],  // When each was made, of those that stand.
  doubts: List<Moment> = [],    // The same, with the maybes.
  unanswered_reopening: Moment? = none,
  everything_said: List<(Moment, Outcome)> = [],
  reopened_at: Moment? = none,
}

fn Model.hear(edit self, said: Outcome, at: Moment) {
  @everything_said.push((at, said))
  if said is not :refused and @refusals.any(it => it > at) { return }
  if said is :yes and @is_booked and @doubts.any(it => it > at) { return }
  @answer = @answer.after(said)
  if said is :refused { @refusals.push(at) } else { @refusals.clear() }
  if said is :yes { @doubts.clear() } else { @doubts.push(at) }
  if said is :yes and at >= (@unanswered_reopening else at) { @unanswered_reopening = none }
}

fn lead_at(now: Moment) -> Tx { saved_state.fake_tx("lena", now, Role.lead.rank()) }

fn sheet_in(db: State, id: Str) -> Sheet { sheets.one(backend.fake_user("olga"), db, id) }

// Returns false if the step isn't offered on this sheet.
fn take_step(edit db: State, edit tx: Tx, edit model: Model, sheet: Sheet, step: Step) -> Bool {
  (id, sam) = (sheet.id, sheet.skippers[0])
  match step {
    :call(outcome, late_by) => {
      made_at: Moment? = if late_by == 0s { none } else { tx.now - late_by }
      seen = Seen.of(Callee { name: "Sam", boat: "Kestrel" })
      calling.log(edit db, edit tx, id, sam.id, seen, Report { outcome, made_at })
      model.hear(outcome, tx.now - late_by)
    }
    :reopen => {
      closing.close(edit db, edit tx, id, Seen.of(sheet.open_since), :called_off)
      closing.reopen(edit db, edit tx, id, Seen.of(sheet_in(db, id).ending else panic("it's open")))
      model.unanswered_reopening = tx.now
      model.reopened_at = tx.now
    }
    :confirm => {
      if model.is_booked or model.answer is :refused { return false }
      offer = Offer { deadline: sheet.deadline, profile: sam.profile }
      boats.confirm(edit db, edit tx, id, sam.id, Seen.of(offer), Seen.of(sam.answer))
      model.hear(:yes, tx.now)
      model.is_booked = true
    }
    :release | :rule_out => {
      booking = sheet.booking else return false
      why = Release { reason: "No crew.", is_ruled_out: step is :rule_out }
      boats.release(
        edit db,
        edit tx,
        id,
        sam.id,
        Seen.of(booking.at),
        booking.standing.answer_revision,
        why,
      )
      if step is :rule_out { model.hear(:refused, tx.now) }
      model.is_booked = false
    }
  }

  true
}

fn try_orders(db: State, id: Str, now: Moment, model: Model, taken: List<Step>) {
  sheet = sheet_in(db, id)
  (sam, is_all_well) = (sheet.skippers[0], outlook.of(sheet, now) is :covered(_))
  is_willing = model.answer is :yes and model.unanswered_reopening is none
  expect (taken, sam.answer, sam.is_willing()) == (taken, model.answer, is_willing)
  expect (taken, is_all_well) == (taken, model.is_booked and is_willing)

  // Whatever the model says, what Sam really said last is never hidden where that would mislead.
  if model.everything_said.max_by(it => it.0) is some((at, said)) {
    if said is :refused { expect (taken, sam.answer) == (taken, Answer.refused) }
    if is_all_well {
      expect (taken, said is :yes and at >= (model.reopened_at else at)) == (taken, true)
    }
  }

  if taken.size == 5 { return }
  for step in steps() {
    var after = copy db, tx = lead_at(now + 1h), next = copy model
    if not take_step(edit after, edit tx, edit next, sheet, step) { continue }
    try_orders(after, id, tx.now, next, taken + [step])
  }
}

test "in whatever order calls are typed in, no refusal is lost and all is never wrongly well" {
  set_time_limit(120s)
  var db = State {}, tx = lead_at(march("01 09:00")), model = Model {}
  opening = Opening { details: Details { glider: "Selkie" }, deadline: march("02 21:00") }
  id = recoveries.open(edit db, edit tx, opening)
  _ = skippers.add(edit db, edit tx, id, contact("Sam", "Kestrel", 1, 8))

  first = steps()[each(0..13)]
  var next = lead_at(tx.now + 1h)
  if take_step(edit db, edit next, edit model, sheet_in(db, id), first) {
    try_orders(db, id, next.now, model, [first])
  }
}
