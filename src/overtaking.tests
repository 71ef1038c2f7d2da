// Types calls in, in every order and up to hours late, and compares the sheet with what was said.
// This calls the mutations directly, since a scene is too slow for so many.
import server/saved_state { Tx }
import ../share/answers { Answer, Outcome }
import ../share/events { Event }
import ../share/outlook
import ../share/sheet { Sheet }
import ../share/skipper { Report }
import ./direct { empty_sheet, lead_at, sheet_in }
import ./state { State }
import ./team { contact, march }
import ./skippers

type Step = call(said: Outcome, late_by: Duration) | reopen | confirm | release | rule_out

// An hour passes before each step, so these fall just before the last one, or the one before it.
fn steps() -> List<Step> {
  var all: List<Step> = [:reopen, :confirm, :release, :rule_out]
  for said in [Outcome.yes, :maybe, :refused, :no_answer] {
    for late_by in [0s, 1h + 1m, 2h + 2m] { all.push(:call(said, late_by)) }
  }

  all
}

// This is written from NOTES.md. It remembers everything, and each call by when it was made.
data Model {
  answer: Answer = :not_called,
  is_booked: Bool = false,
  calls: List<Moment> = [],
  answers: List<(Moment, Outcome)> = [],  // These include a release that counts as a refusal.
  confirmations: List<Moment> = [],
  shown_call: Moment? = none,
  last_yes: Moment? = none,
  reopened_at: Moment? = none,
}

// Returns whether the call counts.
fn Model.hear(edit self, said: Outcome, at: Moment) -> Bool {
  is_answer = said is :maybe | :yes | :refused
  later_word = if is_answer { @answers.any(it => it.0 > at) } else { @calls.any(it => it > at) }
  outlasts_confirmation = said is :refused or (is_answer and @answer is :refused)
  @calls.push(at)
  if is_answer { @answers.push((at, said)) }
  if later_word or (@confirmations.any(it => it > at) and not outlasts_confirmation) {
    return false
  }

  @answer = @answer.after(said)
  @shown_call = max(at, @shown_call else at)
  if said is :yes { @last_yes = max(at, @last_yes else at) }
  true
}

fn last_event(db: State) -> Event? { db.log.all().values().last()?.event }

// Returns false if the step isn't offered on this sheet.
fn take_step(edit db: State, edit tx: Tx, edit model: Model, sheet: Sheet, step: Step) -> Bool {
  (id, sam) = (sheet.id, sheet.skippers[0])
  match step {
    :call(outcome, late_by) => {
      made_at: Moment? = if late_by == 0s { none } else { tx.now - late_by }
      report = Report { outcome, made_at, call_back: march("01 20:00") }
      direct.call(edit db, edit tx, sheet, sam, report)
      if model.hear(outcome, tx.now - late_by) {
        expect last_event(db) == :called(sam.profile, report)
      } else {
        expect last_event(db) == :overtaken_call(sam.profile, report) and sheet_in(db, id) == sheet
      }
    }
    :reopen => {
      direct.close_and_reopen(edit db, edit tx, sheet)
      model.reopened_at = tx.now
    }
    :confirm => {
      if model.is_booked or model.answer is :refused { return false }
      direct.confirm(edit db, edit tx, sheet, sam)
      model.answer = :yes
      model.last_yes = tx.now
      model.confirmations.push(tx.now)
      model.is_booked = true
    }
    :release | :rule_out => {
      if sheet.booking is none { return false }
      direct.release(edit db, edit tx, sheet, step is :rule_out)
      model.is_booked = false
      if step is :rule_out {
        model.answer = :refused
        model.answers.push((tx.now, :refused))
      }
    }
  }

  true
}

fn try_orders(db: State, id: Str, now: Moment, model: Model, taken: List<Step>) {
  sheet = sheet_in(db, id)
  (sam, is_all_well) = (sheet.skippers[0], outlook.of(sheet, now) is :covered(_))
  is_willing =
    model.answer is :yes and model.last_yes is some(yes) and yes >= (model.reopened_at else yes)
  expect (taken, sam.answer, sam.is_willing()) == (taken, model.answer, is_willing)
  expect (taken, is_all_well) == (taken, model.is_booked and is_willing)

  expect (taken, sam.last_call.map(it => it.report.made_at else it.at)) == (taken, model.shown_call)
  is_promised = model.shown_call is some(made) and model.confirmations.all(it => it < made)
  expect (taken, sheet.call_back(sam, now) is not none)
    == (taken, is_promised and (model.is_booked or model.answer is not :refused))

  // Whatever the model says, what Sam really said last is his answer, and all is only well on a
  // yes.
  everything_said = model.answers + model.confirmations.map(at => (at, Outcome.yes))
  if everything_said.max_by(it => it.0) is some((at, said)) {
    if not model.confirmations.has(at) {
      expect (taken, sam.answer) == (taken, Answer.not_called.after(said))
    }

    if is_all_well {
      expect (taken, said is :yes and at >= (model.reopened_at else at)) == (taken, true)
    }
  }

  if taken.size == 5 { return }
  for step in steps() {
    var after = copy db, tx = lead_at(now + 1h), next = copy model
    if not take_step(edit after, edit tx, edit next, sheet, step) { continue }
    try_orders(after, id, tx.now, next, taken + [step])
  }
}

test "in whatever order calls are typed in, a row goes by the one that was made last" {
  set_time_limit(120s)
  var (db, tx, id) = empty_sheet()
  var model = Model {}
  _ = skippers.add(edit db, edit tx, id, contact("Sam", "Kestrel", 1, 8))

  first = steps()[each(0..16)]
  var next = lead_at(tx.now + 1h)
  if take_step(edit db, edit next, edit model, sheet_in(db, id), first) {
    try_orders(db, id, next.now, model, [first])
  }
}
