// The team that the scenes about alerts start from, and what its members are mailed.
import zone
import server/scenarios { Checkpoint, OutgoingCall, TestClient, checkpoint, wait }
import ./account { signed_in }
import ./duty
import ./people { invited }
import ./team { Pair, march, morag_and_sam }

pub data Crew {
  admin: TestClient,
  lead_a: TestClient,
  lead_b: TestClient,
  pilot_a: TestClient,
  pilot_b: TestClient,
  observer: TestClient,
  lead_a_id: Text,
  pilot_a_id: Text,
  selkie: Pair,
  since: Checkpoint,
}

// Lead A and pilot A are on duty. Morag's cutoff is on Monday at 23:00, and Sam's on Tuesday at
// 16:00.
pub fn crew() -> Crew {
  ((lead_a, lead_a_id), (pilot_a, pilot_a_id)) =
    (invited("LeadA", :lead), invited("PilotA", :pilot))
  lead_a.send(Server.duty.set(true))
  pilot_a.send(Server.duty.set(true))
  Crew {
    admin: signed_in("admin"),
    lead_b: invited("LeadB", :lead).0,
    pilot_b: invited("PilotB", :pilot).0,
    observer: invited("Olga", :observer).0,
    selkie: morag_and_sam(lead_a),
    lead_a,
    pilot_a,
    lead_a_id,
    pilot_a_id,
    since: checkpoint(),
  }
}

const everyone = ["admin", "leada", "leadb", "leadc", "pilota", "pilotb", "olga"]

pub fn Crew.mail_to(self, name: Str) -> List<OutgoingCall> {
  @since.outgoing_calls("MAIL {name}@example.com")
}

// Every alert that has been mailed, in order, as in "01 21:00 Morag's cutoff is near: leada
// pilota". So a mail that comes a minute late is on another line.
pub fn Crew.mail(self) -> List<Text> {
  var readers = Map<Text, List<Text>>()
  for name in everyone {
    for call in @mail_to(name) {
      subject = call.header("subject")
      what = subject.strip_prefix("Selkie: ") else continue
      at = zone.format("%d %H:%M", march("01 09:00") + Duration.from_ms(call.at))
      readers.get_or_insert("{at} {what}", []).push(name)
    }
  }

  readers.map((mail, names) => "{mail}: {names.join(" ")}").sorted()
}

// A long wait moves the clock in jumps, so this takes the minute on each side of a time slowly.
pub fn live_through(times: [Str]) {
  for day_and_time in times {
    at = march(day_and_time)
    if at - 1m > Clock.now() { wait(at - 1m - Clock.now(), jumps: 20) }
    wait(at + 1m - Clock.now())
  }
}
