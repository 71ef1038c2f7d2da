// Every skipper who's on any sheet, so that nobody has to find a number twice.
import fields
import server/backend { User }
import ../share/cutoffs { Hours }
import ../share/skipper { Name, Phone, Port }
import ./access
import ./names { Identity }
import ./state { Listing, State }

// A skipper as they were last listed. Travel is left out, since it depends on where the glider is.
pub data Known {
  key id: Text,
  name: Name,
  boat: Name,
  port: Port,
  phone: Phone,
  notice: Hours,
  times_listed: Int,
  times_confirmed: Int,
}

pub Known is fields.Fields

export query everyone(user: User, db: State) -> List<Known> {
  access.permit(user.role, :work_sheet)
  var known = Map<Identity, Known>()
  oldest_first = db.listings.all().keys().sorted_by(key => key.1[..])
  for (recovery_id, id) in oldest_first {
    listing = access.listing(db, recovery_id, id)
    profile = listing.profile
    identity = names.identity(profile)
    earlier = copy known.get(identity)
    is_confirmed = access.recovery(db, recovery_id).booking?.skipper_id == id
    known[identity] = Known {
      id,
      name: profile.name,
      boat: profile.boat,
      port: profile.port,
      phone: access.phone(db, user, recovery_id, id) else "",
      notice: usual_notice(db, recovery_id, listing),
      times_listed: (earlier?.times_listed else 0) + 1,
      times_confirmed: (earlier?.times_confirmed else 0) + if is_confirmed { 1 } else { 0 },
    }
  }

  known.values()
}

// A confirmed skipper's notice is edited to the hours left until they cast off. Taken for what they
// need next time, that would put their cutoff too late.
fn usual_notice(db: State, recovery_id: Str, listing: Listing) -> Hours {
  var notice = listing.profile.needs.notice
  if listing.notice_changed_at is none { return notice }
  for row in db.log.all().under(recovery_id) {
    if row.value().event is :confirmed(skipper)
        and names.identity(skipper) == names.identity(listing.profile) {
      notice = max(notice, skipper.needs.notice)
    }
  }

  notice
}
