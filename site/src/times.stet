// How times are written: on a 24-hour clock, as at sea, and in the device's time zone. They're all
// rounded down, so that none promises time that isn't there.
import locale
import time
import ../../share/cutoffs { Hours, Needs }

// The moment at which UTC reads the same as the device's clock does at `at`.
fn shifted(at: Moment) -> Moment { at + (locale.utc_offset(at) else 0s) }

fn clock_face(at: Moment) -> Text {
  of_day = time.time_of_day(at)
  "{of_day.hour.zero_pad(2)}:{of_day.minute.zero_pad(2)}"
}

fn calendar_day(at: Moment) -> Text {
  date = time.date(at)
  weekday = locale.weekday_name(date.weekday(), short: true)
  "{weekday} {date.day} {locale.month_name(date.month, short: true)}"
}

// Such as "Tue 2 Mar, 21:00".
pub fn day_and_time(at: Moment) -> Text { "{calendar_day(shifted(at))}, {clock_face(shifted(at))}" }

// Gliders report in UTC, so a deadline is also given in that, unless it reads the same.
pub fn in_utc(at: Moment) -> Text? {
  if shifted(at) == at { none } else { "{calendar_day(at)}, {clock_face(at)} UTC" }
}

// Such as "18:00", or at midnight "Tue 2".
pub fn tick_label(at: Moment) -> Text {
  (face, date) = (clock_face(shifted(at)), time.date(shifted(at)))
  if face == "00:00" {
    "{locale.weekday_name(date.weekday(), short: true)} {date.day}"
  } else {
    face
  }
}

// The next moment at which the device's clock reads a multiple of `step`.
pub fn round_up(at: Moment, step: Duration) -> Moment {
  at + (shifted(at).round_up(step) - shifted(at))
}

pub fn zone() -> Text { (locale.zone_name() else "UTC").replace("_", " ") }

// Notice and travel are in hours, so this keeps to hours for as long as they're easy to read.
pub fn span(length: Duration) -> Text {
  (hours, minutes) = (length / 1h, length / 1m % 60)
  if hours >= 72 { return "{hours / 24} d {hours % 24} h" }
  if hours > 0 {
    return if minutes == 0 { "{hours} h" } else { "{hours} h {minutes} min" }
  }

  if minutes > 0 { "{minutes} min" } else { "under a minute" }
}

// Such as "in 3 h 20 min" or "12 min ago".
pub fn from_now(at: Moment, now: Moment) -> Text {
  if at >= now { "in {span(at - now)}" } else { "{span(now - at)} ago" }
}

// Such as "6 h earlier".
pub fn shift(was: Moment, now: Moment) -> Text {
  if now < was { "{span(was - now)} earlier" } else { "{span(now - was)} later" }
}

// Such as "3 h to spare" or "20 min too late".
pub fn margin(arrival: Moment, deadline: Moment) -> Text {
  if arrival <= deadline {
    "{span(deadline - arrival)} to spare"
  } else {
    "{span(arrival - deadline)} too late"
  }
}

// For something that has happened, even if the page's clock hasn't caught up with it.
pub fn ago(at: Moment, now: Moment) -> Text {
  if now - at < 1m { "just now" } else { from_now(at, now) }
}

pub fn hours(count: Hours) -> Text { "{locale.number(F64(count.units) / 100.0)} h" }

pub fn needs(needed: Needs) -> Text {
  "{hours(needed.notice)} notice + {hours(needed.travel)} travel"
}

expect span(59s) == "under a minute"
expect span(59m + 59s) == "59 min"
expect span(2h) == "2 h"
expect span(71h + 59m) == "71 h 59 min"
expect span(99h + 59m) == "4 d 3 h"
