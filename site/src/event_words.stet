// How each event reads in the log, where it follows its author's name.
import icons
import ../../share/events { Event }
import ../../share/skipper { Profile, Report }
import ./times

pub fn describe(event: Event) -> Text {
  match event {
    :opened(deadline) => "opened the recovery, with a deadline of {times.day_and_time(deadline)}."
    :described(details) => "updated the details of {details.glider}."
    :deadline_moved(was, now, _) =>
      "moved the deadline {times.shift(was, now)}, to {times.day_and_time(now)}."
    :closed(fate, _) => "closed the recovery: {fate.label.lower_ascii()}."
    :reopened => "reopened the recovery."
    :handover(_) => "left a handover note."
    :listed(skipper) => "listed {who(skipper)}, who needs {times.needs(skipper.needs)}."
    :corrected(was, now) => describe_correction(was, now)
    :notice_restarted(skipper) =>
      "restarted the {times.hours(skipper.needs.notice)} of notice for {who(skipper)}."
    :removed(skipper) => "took {who(skipper)} off the sheet."
    :called(skipper, report) => describe_call(who(skipper), report)
    :overtaken_call(skipper, report) =>
      "{describe_call(who(skipper), report)} It was overtaken, so it changed nothing."
    :confirmed(skipper) => "confirmed {who(skipper)}."
    :released(skipper, _) => "released {who(skipper)}."
    :released_as_refusal(skipper, _) => "released {who(skipper)}, and counted it as a refusal."
  }
}

// A skipper can be on a sheet with more than one boat.
fn who(skipper: Profile) -> Text { "{skipper.name} of {skipper.boat}" }

fn describe_call(name: Str, report: Report) -> Text {
  var text: Text = match report.outcome {
    :no_answer => "called {name}, and got no answer."
    :left_message => "called {name}, and left a message."
    :maybe => "called {name}, who said maybe."
    :yes => "called {name}, who said yes."
    :refused => "called {name}, who refused."
  }

  if report.made_at is some(at) { text.add(" The call was made {times.day_and_time(at)}.") }
  if report.call_back is some(at) { text.add(" Call back {times.day_and_time(at)}.") }
  text
}

// Shorter hours make a cutoff later, so the log spells out any change to them.
fn describe_correction(was: Profile, now: Profile) -> Text {
  // The number is private, so it's the one thing that an edit can change and the event not show.
  if was == now { return "changed the phone number for {who(was)}." }

  var text = "edited {who(was)}"
  if (was.name, was.boat) != (now.name, now.boat) { text.add(", now {who(now)}") }
  if was.port != now.port {
    text.add(
      if now.port.is_blank() { ", now with no home port" } else { ", now based in {now.port}" }
    )
  }

  if was.needs != now.needs {
    text.add(", from {times.needs(was.needs)} to {times.needs(now.needs)}")
  }

  "{text}."
}

pub fn remark_in(event: Event) -> Text {
  match event {
    :handover(remark) | :released(_, remark) | :released_as_refusal(_, remark) => remark
    :deadline_moved(_, _, remark) | :closed(_, remark) => remark
    :called(_, report) | :overtaken_call(_, report) => report.note
    :described(details) => "{details.position}\n{details.situation}".trim()
    else => ""
  }
}

pub fn icon_for(event: Event) -> icons.Drawing {
  match event {
    :opened(_) => icons.life_buoy
    :closed(_, _) => icons.flag
    :reopened => icons.rotate_ccw
    :described(_) => icons.map_pin
    :deadline_moved(_, _, _) => icons.battery_warning
    :handover(_) => icons.notebook_pen
    :listed(_) => icons.user_plus
    :corrected(_, _) => icons.pencil
    :notice_restarted(_) => icons.timer_reset
    :removed(_) => icons.user_minus
    :called(_, _) | :overtaken_call(_, _) => icons.phone
    :confirmed(_) => icons.ship
    :released(_, _) | :released_as_refusal(_, _) => icons.undo_2
  }
}
