// Who may see and do what. Queries and mutations ask here, and don't test the user themselves.
// Everyone who can sign in has been invited, so they may all read every recovery.

import calls
import server/backend { Tx, User }
import server/members { Member }
import server/private_rows
import ../share/skipper { Phone }
import ./roles { Role }
import ./state { Listing, Recovery, State }

// To work a sheet is to list skippers, see their numbers, log calls, leave notes and go on duty. To
// decide is to open or change a recovery, or to confirm its boat.
pub type Permission = work_sheet | decide | give_roles

table Permission.least_role(self) -> Role {
  :work_sheet => :pilot
  :decide     => :lead
  :give_roles => :admin
}

table Permission.refusal(self) -> Str {
  :work_sheet => "Observers can follow a recovery, but only a pilot or a lead can do that."
  :decide     => "Only a team lead can do that."
  :give_roles => "Only an admin can give that role."
}

pub fn may(rank: Int, permission: Permission) -> Bool { rank >= permission.least_role().rank() }

pub fn permit(rank: Int, permission: Permission) {
  if not may(rank, permission) { fail calls.forbidden(permission.refusal()) }
}

pub fn recovery(db: State, id: Str) -> Recovery {
  db.recoveries.get(id) else fail calls.not_found("There's no such recovery.")
}

// Every change to an open recovery or its call sheet begins here.
pub fn recovery_to_change(db: State, tx: Tx, id: Str, permission: Permission) -> Recovery {
  permit(tx.role, permission)
  saved = recovery(db, id)
  if saved.ending is not none {
    fail calls.invalid("This recovery has been closed. A lead can reopen it.")
  }

  saved
}

pub fn listing(db: State, recovery_id: Str, id: Str) -> Listing {
  db.listings.get((recovery_id, id))
    else fail calls.not_found("That skipper is no longer on this sheet.")
}

// Phone numbers belong to no one account, but to all who work the sheets.
pub const phone_owner = "pilots"

// These three are the only ways to read a saved number, as main.stet claims. Only the server
// library can make a User or a Tx, so an export can't pass them a rank that isn't the caller's.
pub fn phone(db: State, user: User, recovery_id: Str, id: Str) -> Phone? {
  claim if user.role < Role.pilot.rank() { result is none }

  phone_for(db, user.role, recovery_id, id)
}

// A mutation goes by the caller's role as it is when the change is made.
pub fn phone_to_edit(db: State, tx: Tx, recovery_id: Str, id: Str) -> Phone? {
  claim if tx.role < Role.pilot.rank() { result is none }

  phone_for(db, tx.role, recovery_id, id)
}

// Any code can make up a Member, so main.stet also claims that only an alert's mail calls this.
pub fn phone_to_mail(db: State, reader: Member, recovery_id: Str, id: Str) -> Phone? {
  claim if reader.role < Role.pilot.rank() { result is none }

  phone_for(db, reader.role, recovery_id, id)
}

fn phone_for(db: State, rank: Int, recovery_id: Str, id: Str) -> Phone? {
  if not may(rank, :work_sheet) { return none }
  stored = try db.phones.get((recovery_id, id))
  copy try stored.read(private_rows.read_as(phone_owner))
}
