// What each owner has been told about their bookings.
import server/saved_state { Tx }
import server/store
import ./access
import ./state { SavedBooking }
import ./waiting_list { Shortage }

const max_per_account = 1_000

pub type Event = cancelled | withdrawn(Shortage) | granted | pauses_changed

pub data Notice { at: Moment, booking: Text, event: Event }

// By owner and number. The table is private, so that `read` is the only way to see a notice.
pub type Notices { rows: store.Table<(Text, Int), Notice> = store.Table() }

pub Notices is store.Tables

pub fn Notices.new() -> Notices { Notices {} }

// An account's latest notice is never removed, so no number is used twice.
pub fn Notices.add(edit self, owner: Str, take notice: Notice) {
  latest = @rows.all().under(owner).reversed().limit(1).keys().first()
  number = (latest.map(key => key.1) else 0) + 1
  @rows.insert((owner, number), notice)
  @rows.remove((owner, number - max_per_account))
}

// The reader's own notices, with their numbers, oldest first.
pub fn Notices.read(self, reader: access.Reader, after: Int, limit: Size) -> List<(Int, Notice)> {
  rows = @rows.all().under(reader.id).after((reader.id, after)).limit(limit).to_list()
  rows.map(((key, notice)) => (key.1, notice))
}

// What its owner has to be told, when the change `tx` takes a booking from `was` to `now`.
pub fn event_of(was: SavedBooking, now: SavedBooking, tx: Tx) -> Event? {
  match now.status {
    :cancelled(_) => if access.is_owner(tx, now.owner) { none } else { :cancelled }
    :withdrawn(_, _) | :waiting(_) => :withdrawn(try now.withdrawal_since(was))
    :lapsed(_) => none
    :booked if was.status is :waiting(_) => :granted
    :booked => if now.paused != was.paused { :pauses_changed } else { none }
  }
}
