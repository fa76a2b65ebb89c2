// What each owner has been told about their bookings.
import server/saved_state { Tx }
import server/store
import ./access
import ./half_hours { Span }
import ./state { SavedBooking }
import ./waiting_list { Shortage }

const max_per_account = 1_000

pub type Event = cancelled | withdrawn(Shortage) | granted | pauses_changed

// `span` is the time that the booking had. It's none until the booking is next moved.
pub data Notice { at: Moment, booking: Text, event: Event, span: Span? = none }

// By owner and number. The table is private, so that `read` is the only way to see a notice.
pub type Notices { rows: store.Table<(Text, Int), Notice> = store.Table() }

pub Notices is store.Tables

pub fn Notices.new() -> Notices { Notices {} }

// An account's latest notice is never removed, so no number is used twice.
pub fn Notices.add(edit self, owner: Str, take notice: Notice) {
  latest = @rows.all().under(owner).reversed().limit(1).keys().first()
  number = (latest.map(key => key.1) else 0) + 1
  @rows.insert((owner, number), notice)
  @rows.remove((owner, number - max_per_account))
}

// Has a booking's notices keep the times that they gave, as it moves away from `span`.
pub fn Notices.keep_times(edit self, owner: Str, booking: Str, span: Span) {
  for (key, notice) in @rows.all().under(owner).to_list() {
    if notice.booking == booking and notice.span is none {
      @rows.put(key, Notice { ..notice, span })
    }
  }
}

// The reader's own notices, with their numbers, oldest first.
pub fn Notices.read(self, reader: access.Reader, after: Int, limit: Size) -> List<(Int, Notice)> {
  rows = @rows.all().under(reader.id).after((reader.id, after)).limit(limit).to_list()
  rows.map(((key, notice)) => (key.1, notice))
}

// What its owner has to be told, when the change `tx` takes a booking from `was` to `saved`.
pub fn event_of(was: SavedBooking?, saved: SavedBooking, tx: Tx) -> Event? {
  if was is none {
    return if saved.began_waiting and saved.status is :booked { :granted } else { none }
  }

  match saved.status {
    :cancelled(_) => if access.is_owner(tx, saved.owner) { none } else { :cancelled }
    :withdrawn(_, _) | :waiting(_) => :withdrawn(try saved.withdrawal_since(was))
    :lapsed(_) => none
    :booked if was?.status is some(:waiting(_)) => :granted
    :booked if saved.is_moved_since(was) => none
    :booked => if was?.paused != saved.paused { :pauses_changed } else { none }
  }
}
