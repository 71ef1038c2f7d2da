import ../share/recovery { Details }
import ../share/sheet { Booking }
import ../share/skipper { Call, Report }
import ./team { contact, march }

fn morag() -> Skipper {
  report = Report { outcome: :maybe, call_back: march("01 12:00") }
  last_call = Call { at: march("01 09:00"), caller: "Piet", report }
  Skipper { id: "morag", profile: contact("Morag", "Petrel", 12, 10).profile, last_call }
}

fn sam() -> Skipper {
  Skipper { id: "sam", profile: contact("Sam", "Kestrel", 1, 4).profile }
}

fn selkie() -> Sheet {
  Sheet {
    id: "7",
    details: Details { glider: "Selkie" },
    deadline: march("02 21:00"),
    skippers: [morag(), sam()],
    open_since: march("01 09:00"),
  }
}

fn with_petrel() -> Sheet {
  Sheet {
    ..selkie(),
    booking: Booking { skipper_id: "morag", at: march("01 09:30"), lead: "Lena" },
  }
}

test "a subject names the glider, what's happening, and the final option" {
  now = march("01 21:00")
  expect subject(:cutoff_near(morag()), selkie(), now) == "Selkie: Morag's cutoff is near"
  expect subject(:yes_waiting(sam()), selkie(), now)
    == "Selkie: Sam's yes is waiting for a lead (final option)"
  expect subject(:cutoff_near(sam()), with_petrel(), now)
    == "Selkie: Sam's cutoff is near (last backup, the final option)"
  expect subject(:no_options, selkie(), march("02 17:00")) == "Selkie: No options are left"
}

test "a mail about a skipper has the time that matters, how to ring them, and a link" {
  (alert, time): (Alert, Str) = each(
    (:cutoff_near(morag()), "Mon 1 Mar, 23:00 UTC"),
    (:yes_waiting(morag()), "Mon 1 Mar, 23:00 UTC"),
    (:call_back(morag()), "Mon 1 Mar, 12:00 UTC"),
    (:gone_back(morag()), "Mon 1 Mar, 23:00 UTC"),
    (:ask_again(morag()), "Mon 1 Mar, 23:00 UTC"),
    (:too_late(morag()), "Tue 2 Mar, 07:30 UTC"),
    (:overdue(morag()), "Tue 2 Mar, 07:30 UTC"),
  )

  lines =
    text(alert, with_petrel(), "07700 900123", "https://app.example").lines().map(it => Text(it))
  expect lines[0].contains(time)
  expect lines[1..].join("|")
    == "|Skipper: Morag|Boat: Petrel|Phone: 07700 900123|Deadline: Tue 2 Mar, 21:00 UTC||Call sheet: https://app.example/recoveries/7"
}

test "a mail says if a skipper has no number, and one about nobody has just the deadline" {
  expect text(:cutoff_near(sam()), selkie(), "", "https://app.example")
    .contains("Phone: not listed")
  expect text(each(:deadline_passed, :no_options), selkie(), none, "https://app.example").ends_with(
    ".\n\nDeadline: Tue 2 Mar, 21:00 UTC\n\nCall sheet: https://app.example/recoveries/7\n"
  )
}
