// What a recovery's log says of its confirmed boat. This goes by the log's order and not by its
// times, so it holds if the server's clock is set back.
import server/store
import ../share/events { Event }
import ../share/skipper { Profile }
import ./state { Entry }

type Entries = store.Table<(Text, Text), Entry>

// Whether there's a reopening that no confirmation, and no yes from this skipper, has followed.
pub spec fn awaits_yes(log: Entries, recovery_id: Str, boat: Profile) -> Bool {
  any reopening: Text {
    log.row((recovery_id, reopening))?.event == :reopened and every later: Text {
      if later > reopening { not is_go_ahead(log.row((recovery_id, later))?.event, boat) }
    }
  }
}

spec fn is_go_ahead(event: Event?, boat: Profile) -> Bool {
  match event {
    some(:confirmed(_)) => true
    some(:called(skipper, report)) =>
      report.outcome is :yes and skipper.name == boat.name and skipper.boat == boat.boat
    else => false
  }
}
