// What an alert's mail says. The server doesn't know the reader's time zone, so times are in UTC.
import zone
import ../share/alerts { Alert }
import ../share/sheet { Sheet }
import ../share/skipper { Phone, Skipper }

pub fn subject(alert: Alert, sheet: Sheet, now: Moment) -> Text {
  is_final = alert.about() is some(listed) and sheet.final_option(now)?.id == listed.id
  mark: Str = match (is_final, sheet.booking) {
    (false, _) => ""
    (true, none) => " (final option)"
    (true, some(_)) => " (last backup, the final option)"
  }

  "{sheet.details.glider}: {alert.headline()}{mark}"
}

// `phone` is the number of the skipper that it's about.
pub fn text(alert: Alert, sheet: Sheet, phone: Phone?, site_url: Href) -> Text {
  var lines: List<Text> = [advice(alert, sheet), ""]
  if alert.about() is some(listed) {
    number: Text = if phone is some(typed) and not typed.is_blank() { typed } else { "not listed" }
    lines.extend([
      "Skipper: {listed.profile.name}",
      "Boat: {listed.profile.boat}",
      "Phone: {number}",
    ])
  }

  link: Href = "{site_url}/recoveries/{sheet.id}"
  lines.extend(["Deadline: {in_utc(sheet.deadline)}", "", "Call sheet: {link}", ""])
  lines.join("\n")
}

fn advice(alert: Alert, sheet: Sheet) -> Text {
  match alert {
    :cutoff_near(boat) if sheet.is_booked(boat) => "{boat.profile.name}'s cutoff is {cutoff(boat, sheet)}. Get their yes again by then, or {boat.profile.boat} would arrive too late."
    :cutoff_near(listed) => "{listed.profile.name}'s cutoff is {cutoff(listed, sheet)}. After that, their boat can't be confirmed."
    :yes_waiting(listed) =>
      "{listed.profile.name} has said yes. A lead has to confirm it by {cutoff(listed, sheet)}."
    :call_back(listed) => {
      at = listed.last_call?.report.call_back else panic("a call back has a time")
      "{listed.profile.name} was to be called back at {in_utc(at)}."
    }
    :gone_back(boat) => "Get {boat.profile.name}'s yes again, or have a lead release the boat. Their cutoff is {cutoff(boat, sheet)}."
    :ask_again(boat) => "This recovery has been reopened. Log {boat.profile.name}'s yes, or have a lead release the boat. Their cutoff is {cutoff(boat, sheet)}."
    :too_late(boat) => "{boat.profile.boat} is due alongside at {arrival(boat, sheet)}, after the deadline. Ask {boat.profile.name} to go sooner, or release the boat."
    :overdue(boat) => "{boat.profile.boat} was due alongside at {arrival(boat, sheet)}. Ring {boat.profile.name}. Then close the recovery, correct their hours or release the boat."
    :deadline_passed => "A lead can close this recovery, or move the deadline."
    :no_options => "Everyone has refused or is too late. Find a nearer boat, or more battery."
  }
}

fn cutoff(listed: Skipper, sheet: Sheet) -> Text { in_utc(listed.cutoff(sheet.deadline)) }

fn arrival(boat: Skipper, sheet: Sheet) -> Text {
  in_utc(sheet.booking?.arrival(boat) else panic("only a confirmed boat is late or overdue"))
}

// This is rounded down to the minute, as on the page.
fn in_utc(at: Moment) -> Text { zone.format("%a %-d %b, %H:%M UTC", at) }
