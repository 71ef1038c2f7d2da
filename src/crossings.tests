// The store makes one change at a time, so a race comes down to an order. This tries every order of
// calls that were all made from the same screen, against a plain model that's written from
// NOTES.md. It calls the mutations directly, since a scene is too slow for so many.
import calls { Edit, Seen }
import server/saved_state { Tx }
import ../share/answers { Answer, Outcome }
import ../share/cutoffs { Hours, Needs }
import ../share/skipper { Name, Profile, Report }
import ./boats { Offer, Release }
import ./calling { Callee }
import ./closing
import ./direct { empty_sheet, lead_at, sheet_in }
import ./recoveries
import ./skippers { Contact, Listed }
import ./state { State }

const noon = Moment.from_seconds(1_800_000_000)

type Move =
  | confirm_morag
  | confirm_sam
  | release_morag
  | morag_refuses
  | morag_says_maybe
  | slow_morag
  | rename_morag
  | retype_morag
  | remove_morag
  | list_morag
  | move_deadline
  | close
  | wait_two_hours

// ## The server

// The screen has a deadline in ten hours. Morag needs nine and Sam two, and both have said yes.
data Screen { id: Text, morag: Text, sam: Text }

fn set_up() -> (State, Screen) {
  var (db, tx, id) = empty_sheet(now: noon - 1h, deadline: noon + 10h)
  morag = skippers.add(edit db, edit tx, id, Contact { profile: profile("Morag", 9) })
  sam = skippers.add(edit db, edit tx, id, Contact { profile: profile("Sam", 2) })
  calling.log(edit db, edit tx, id, morag, callee("Morag"), Report { outcome: :yes })
  calling.log(edit db, edit tx, id, sam, callee("Sam"), Report { outcome: :yes })

  (db, Screen { id, morag, sam })
}

fn profile(name: Name, hours: Hours) -> Profile {
  Profile { name, boat: "Petrel", needs: Needs { notice: 0, travel: hours } }
}

fn callee(name: Name) -> Seen<Callee> { Seen.of(Callee { name, boat: "Petrel" }) }

fn offer(name: Name, hours: Hours) -> Seen<Offer> {
  Seen.of(Offer { deadline: noon + 10h, profile: profile(name, hours) })
}

fn send(edit db: State, edit tx: Tx, screen: Screen, move: Move) {
  Screen { id, morag, sam } = screen
  shown = Contact { profile: profile("Morag", 9) }
  match move {
    :confirm_morag => boats.confirm(edit db, edit tx, id, morag, offer("Morag", 9), Seen.of(:yes))
    :confirm_sam => boats.confirm(edit db, edit tx, id, sam, offer("Sam", 2), Seen.of(:yes))
    :release_morag => {
      why = Release { reason: "No crew.", is_ruled_out: true }

      // No screen could offer this before she's confirmed, so it's from one that's drawn then.
      seen = Seen.of(db.recoveries.get(id)?.booking?.at else noon)
      boats.release(edit db, edit tx, id, morag, seen, 0, why)
    }
    :morag_refuses =>
      calling.log(edit db, edit tx, id, morag, callee("Morag"), Report { outcome: :refused })
    :morag_says_maybe =>
      calling.log(edit db, edit tx, id, morag, callee("Morag"), Report { outcome: :maybe })
    :slow_morag | :rename_morag | :retype_morag => {
      typed = match move {
        :slow_morag => profile("Morag", 11)
        :rename_morag => profile("Una", 9)
        else => profile("MORAG", 9)
      }

      change = Edit.of(shown, Contact { profile: typed })
      _ = skippers.update(edit db, edit tx, id, morag, change)
    }
    :remove_morag => {
      seen = Seen.of(Listed { profile: shown.profile, answer: :yes })
      skippers.remove(edit db, edit tx, id, morag, seen)
    }
    :list_morag => _ = skippers.add(edit db, edit tx, id, shown)
    :move_deadline =>
      _ = recoveries.move_deadline(edit db, edit tx, id, Edit.of(noon + 10h, noon + 8h))
    :close => closing.close(edit db, edit tx, id, Seen.of(noon - 1h), :called_off)
    :wait_two_hours => {}
  }
}

// ## The model

data Row { name: Text, hours: Int, answer: Answer }

data Model {
  morag: Row? = Row { name: "Morag", hours: 9, answer: :yes },
  relisted: Row? = none,
  boat: Text? = none,
  hour: Int = 0,
  deadline: Int = 10,
  is_closed: Bool = false,
}

fn Model.hear(edit self, answer: Answer) -> Bool {
  row = copy (@morag else return false)
  if row.name != "Morag" { return false }
  @morag = Row { ..row, answer }
  true
}

// Returns whether the server should accept it.
fn Model.make(edit self, move: Move) -> Bool {
  if move is :wait_two_hours {
    @hour += 2
    return true
  }

  if @is_closed { return false }
  has_same_details = @morag?.name == "Morag" and @morag?.hours == 9
  is_as_shown = has_same_details and @morag?.answer == :yes
  match move {
    :confirm_morag => {
      if @boat is not none or not is_as_shown or @deadline != 10 or @hour + 9 > 10 { return false }
      @boat = "Morag"
    }
    :confirm_sam => {
      if @boat is not none or @deadline != 10 or @hour + 2 > 10 { return false }
      @boat = "Sam"
    }
    :release_morag => {
      if @boat != "Morag" or @morag?.answer != :yes { return false }
      @boat = none
      return @hear(:refused)
    }
    :morag_refuses => return @hear(:refused)
    :morag_says_maybe => return @hear(:maybe)
    :slow_morag => {
      if not has_same_details { return false }
      if edit @morag is some(row) { row.hours = 11 }
    }
    :rename_morag => return false  // She has answered.
    :retype_morag => {
      if not has_same_details or @boat == "Morag" { return false }
      if edit @morag is some(row) { row.name = "MORAG" }
    }
    :remove_morag => {
      if not is_as_shown or @boat == "Morag" { return false }
      @morag = none
    }
    :list_morag => {
      if @morag is not none or @relisted is not none { return false }
      @relisted = Row { name: "Morag", hours: 9, answer: :not_called }
    }
    :move_deadline => @deadline = 8
    :close => @is_closed = true
    :wait_two_hours => {}
  }

  true
}

// ## Every order

fn shows(db: State, screen: Screen, model: Model) -> Bool {
  sheet = sheet_in(db, screen.id)
  rows = sheet.skippers.map(it => Row {
    name: it.profile.name,
    hours: it.profile.needs.travel.units / 100,
    answer: it.answer,
  })

  sam = Row { name: "Sam", hours: 2, answer: :yes }
  rows == [copy model.morag, some(sam), copy model.relisted].filter_map(row => copy row)
    and sheet.booked()?.profile.name == model.boat
    and sheet.deadline == noon + 1h * model.deadline
    and (sheet.ending is not none) == model.is_closed
}

// Makes each move that hasn't been made yet, and goes on from there. Returns the number of orders.
fn try_orders(db: State, model: Model, screen: Screen, made: List<Move>, length: Int) -> Int {
  if made.size == length { return 1 }
  var orders = 0
  for move in Move.all {
    if made.has(move) { continue }
    var expected = copy model, after = copy db
    should_accept = expected.make(move)
    var tx = lead_at(noon + 1h * expected.hour + 1ms * made.size)
    var is_accepted = true
    send(edit after, edit tx, screen, move) catch _ {
      is_accepted = false
      after = copy db
    }

    so_far = made + [move]
    saved_state.run_rules(db, after, edit tx)
    expect (so_far, is_accepted, tx.broken_rule is none) == (so_far, should_accept, true)
    expect (so_far, shows(after, screen, expected)) == (so_far, true)
    orders += try_orders(after, expected, screen, so_far, length)
  }

  orders
}

test "in any order, calls from one screen are accepted or refused as the model says" {
  set_time_limit(120s)
  (db, screen) = set_up()
  expect try_orders(db, Model {}, screen, [], 5) == 13 * 12 * 11 * 10 * 9
}
