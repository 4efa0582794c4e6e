// Someone who works at the site. Their name is the key of their row.
import ./clock { Minute, Span }
import ./names { Name }
import ./site { Area, PlaceId }

pub data Employee {
  member_id: Text,  // Their account in server/members.
  desk: PlaceId,
  areas: List<Name>,   // The areas that they may enter, besides the public ones.
  is_volunteer: Bool,  // A volunteer may be asked to escort anyone's guests.
  is_receptionist: Bool,

  // The row is kept, so that nobody else gets their name, and with it their visits.
  has_left: Bool = false,
}

pub fn Employee.may_enter(self, area: Area) -> Bool { area.limit is none or @areas.has(area.name) }

// A time when an employee is busy, and can't escort anyone. With no place, they're at their desk.
pub data Appointment { start: Minute, end: Minute, place: PlaceId? }

// What keeps an employee from escorting on one day.
pub data Calendar {
  appointments: List<Appointment> = [],
  withdrawals: List<Span> = [],  // Times when they won't escort. These have no place to walk to.
}

pub fn Calendar.is_clear(self, span: Span) -> Bool {
  not @appointments.any(it => span.overlaps(it.start, it.end))
    and not @withdrawals.any(it => span.overlaps(it.start, it.end))
}

// Takes away the withdrawals' minutes from `now` on. A late report needs those that have passed.
pub fn Calendar.clear_withdrawals(edit self, now: Minute) {
  claim every minute: Int {
    is_in(@withdrawals, minute) == (minute < now and is_in(old @withdrawals, minute))
  }

  @withdrawals.retain(span => span.start < now)
  for edit span in @withdrawals { span.end = min(span.end, now) }
}

spec fn is_in(spans: [Span], minute: Int) -> Bool { spans.any(it => it.start <= minute < it.end) }

// Where an escort has gone for a duty, and the minute until which that takes them. Nobody can turn
// back halfway, so it stands even if the duty doesn't.
pub data Trip { place: PlaceId, minute: Minute }

// An attendee's time in a meeting. It's held for them once they've set out for it or led guests in
// it, and otherwise the next plan only keeps its past.
pub data Seat { room: PlaceId, start: Minute, end: Minute, is_held: Bool = false } where start < end

pub fn Seat.span(self) -> Span { Span { start: @start, end: @end } }

// An employee, with their calendar, their latest trip and their seats on the day that's being
// planned.
pub data Person {
  name: Text,
  employee: Employee,
  calendar: Calendar = Calendar {},
  trip: Trip? = none,
  seats: List<Seat> = [],
}
