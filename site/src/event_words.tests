import messages
import ../../share/answers { Outcome }
import ../../share/cutoffs { Needs }
import ../../share/recovery { Details, Fate }

const noon = Moment.from_seconds(1_800_000_000)

const morag = Profile {
  name: "Morag",
  boat: "Petrel",
  port: "Oban",
  needs: Needs { notice: 6, travel: 2 },
}

// The same profile, which is logged for a new phone number, and then each part of it changed.
fn edits_of(was: Profile) -> List<Profile> {
  [
    copy was,
    Profile { ..was, name: "Una" },
    Profile { ..was, boat: "Fulmar" },
    Profile { ..was, port: "Mallaig" },
    Profile { ..was, port: "Tobermory" },
    Profile { ..was, port: "" },
    Profile { ..was, needs: Needs { ..was.needs, notice: 6.01 } },
    Profile { ..was, needs: Needs { ..was.needs, travel: 2.01 } },
  ]
}

fn changes_to(skipper: Profile) -> List<Event> {
  var events: List<Event> = [
    :listed(skipper),
    :removed(skipper),
    :confirmed(skipper),
    :notice_restarted(skipper),
  ]
  for edited in edits_of(skipper) { events.push(:corrected(skipper, edited)) }
  for words in ["No crew.", "Fog."] {
    events.extend([:released(skipper, words), :released_as_refusal(skipper, words)])
    for outcome in Outcome.all {
      for call_back in [none, some(noon), some(noon + 1m)] {
        for made_at in [none, some(noon - 1m), some(noon - 24h - 1m)] {
          report = Report { outcome, note: words, call_back, made_at }
          events.extend([:called(skipper, report), :overtaken_call(skipper, report)])
        }
      }
    }
  }

  events
}

fn changes_to_a_recovery() -> List<Event> {
  var events: List<Event> = [:opened(noon), :opened(noon + 1m), :reopened]
  for words in ["No crew.", "Fog."] {
    events.extend([
      :handover(words),
      :deadline_moved(noon, noon + 1m, words),
      :deadline_moved(noon, noon - 1m, words),
      :deadline_moved(noon - 1m, noon + 1m, words),
      :described(Details { glider: words }),
      :described(Details { glider: "Selkie", position: words, situation: "Leak" }),
      :described(Details { glider: "Selkie", position: "Off Tiree", situation: words }),
    ])
    for fate in Fate.all { events.push(:closed(fate, words)) }
  }

  events
}

test "no two different changes read the same in the log" with Intl = messages.English {} {
  skippers = [copy morag, Profile { ..morag, boat: "Tern" }, Profile { ..morag, name: "Sam" }]
  events = changes_to_a_recovery() + skippers.flat_map(it => changes_to(it))
  lines = events.map(event => "{describe(event)} {remark_in(event)}")
  expect lines.first_where(line => lines.count(other => other == line) > 1) is none
}
