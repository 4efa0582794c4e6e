# Notes

## What must always hold

Comments in the code cite these by number.

1. Every minute that a visitor spends outside the public areas has exactly one responsible escort,
   or is reported as uncovered.
2. A handover happens only with both escorts in the same place, and no escort is in two places at
   once.
3. No escort leads more visitors than the area allows, even when groups are merged.
4. Nobody is asked to escort where they may not go, while they're busy or withdrawn, or sooner than
   they can walk there. That goes for an attendee too, even once their meeting has begun.
5. A repair or a change never rewrites what has already happened, including a minute of a withdrawal
   that has passed. There are two exceptions. If a meeting that the guests didn't miss is reported
   to be running long after its end, they're put back in the room. And until they set out, a new
   arrival or guest list corrects their wait in the lobby.
6. Only its host, reception and admins can see or change a whole visit.
7. A plan has every visit and guest. It takes them from the lobby, through each meeting that they
   can reach, and back.
8. A withdrawal or a long meeting is never refused for what it does to the plan.
9. A late report credits nobody with guests for a minute when they were withdrawn or due elsewhere.
10. Once a visit has been ended, nothing puts its guests back in a meeting.
11. A refused change to a visit leaves everything as it was. An accepted one leaves the visit on
    exactly one day, with its guests on time for every meeting that it added or moved, and no later
    than before for any other.
12. Being an escort only lets someone lengthen a meeting in which they're leading guests, or were at
    its end. Their report does to the day exactly what the host's would have done at that minute.
13. A save that changes nothing never takes an attendee from the guests whom they're leading in
    their meeting.
14. Guests whose escort is free stay in the lobby until it's time to go.

## Other rules

These are the ones that neither SPEC.md nor README.md gives.

**The map and the clock**
- A server has one site, with one map and one time zone.
- A walkway is in the areas at both of its ends, and has the lower of their limits. Visitors have
  no escort on one that's wholly public.
- Every place has to be joined to the lobby. A new map can change anything, but can't drop a place.
- Someone keeps an area that's dropped from the map, by its name, so they may enter a later area
  that's given the same name.
- A map gets 409 if its time zone turns the clock back over any part of a visit, or over a meeting
  that an ended visit missed. If another map turns it back, those minutes are to come again, so a
  withdrawal can be cleared from them.
- Times are wall-clock minutes, so a visit during a night's clock change is planned as if there
  were none. When the clocks go back, the site's time stands still until they've caught up.
- A visit is within one day, and a day that's over can't be changed.

**Where guests go**
- A booking is refused if the guests can't walk to each meeting in time, or be out by 24:00. It's
  accepted even if nobody can escort part of it.
- Rooms aren't reserved, so two visits can book the same one.
- Guests leave the lobby at the last minute that gets them to their first meeting by their route.
  They go sooner, often as they arrive, only if that covers more of their minutes or other guests'.
  Until they've set out, each repair looks at that again.
- Guests spend a break in a lounge if they'd have five minutes there and that takes less escorting,
  and otherwise in one of the two rooms. That goes for a party that's over a limit too, which nobody
  may lead.
- A party that can be led from one room to the next keeps to the areas where it can be, even if its
  only way to a lounge is through another.
- If that leaves minutes uncovered, they may go the long way, or move at another time to share a
  group's escort. For that they may be kept up to 15 minutes after their last meeting.
- Groups share an escort only in the same wait, the same walk, or meetings in the same room.
- A group that's larger than one escort may lead is split into parties, each with its own escort.
  Parties are as few and as even as the areas allow. Once the guests have arrived, a new limit
  doesn't split them, even in the lobby. A change to the visit still forms them afresh until they
  set out, for the time that's left.

**Changing or ending a visit**
- A visit keeps its id, its host and its place in the order of booking, even on another day.
- A change is refused in this order: 404, a body that isn't a booking, and then as README.md lists.
  A new date in the past gets `day_is_over` if the guests haven't set out.
- Guests who have waited in a private place have set out too. That can happen if a new map closes
  the lobby that they were in.
- A meeting is known by its date, room and start, so one that differs in any of them is new.
  Meetings are sent in order of their starts, including those that were missed.
- Guests or attendees who are sent in another order count as changed.
- An end has passed from the minute after it, so at 11:00 an end of 11:00 can be moved or given.
- A missed meeting's end can't be moved past minutes that guests have since spent in its room.
- Lateness is measured against the plan as it's shown. Guests can't be made later for a meeting that
  they were to miss, and one that they're late for may be shortened until they miss it. A party
  that's new, or has a new size, may be no later than any of the old ones.
- A walk out that already ends after 24:00 is no reason to refuse, unless it would end later still.
  It's timed as if they left at once, though they may then be kept for an escort, as any guests may.
- A former employee whom any of the visit's meetings lists may be listed in any that can change.
- A visit that's sent as it stands isn't repaired, and isn't refused for a quota. Any other change
  is refused if it leaves its day over one, even if a new map had already put the day there.
- An escort keeps a walk that's still at the same time, and the minutes of a wait or a meeting that
  are still in the same place. Nobody keeps a duty on another day, or in a meeting that's gone.
- Ending a visit drops the meetings that haven't begun from its record. It's final even if it cut no
  meeting short, and ending it again gives 200.
- A visit that was ended by a build from before ends were saved counts as not ended.

**Who escorts**
- Only a visit's host, the attendees of its meetings and volunteers are asked to escort it.
- A meeting goes first to its attendees and then the host, and a walk to whoever is already with
  the guests. Volunteers come last, the least busy first. Someone who can stay longer is preferred.
- An attendee is kept in their meeting for as much of it as they're free and it has guests, from
  when they could have walked there. Until it has begun, they're called to a duty as anyone is.
- Of two meetings, an attendee stays in one in which they're leading guests, and goes on to one that
  they've set out for. Otherwise each repair gives them to the one that has been going longer, or
  else was booked first, and they have to walk there.
- Every change repairs the days that it affects. Routes and escorts that still work are kept, unless
  a swap covers more minutes without leaving another meeting or transfer with fewer. No swap takes
  an attendee from the guests whom they're leading in their meeting.
- The search isn't exhaustive, and stops at a fixed effort. So a minute may be reported as uncovered
  when some other plan would cover it. If it stops early, the latest bookings lose their escorts.
- An escort sees the names of the guests whom they lead, their own legs of that visit, and the
  number and end of each meeting that those legs are in.

**Where escorts are**
- Everyone starts the day at their desk, and has time to be back there by 24:00. So a walk out
  that's delayed past midnight is uncovered, and is on its own day's list, with times such as 24:05.
- Escorts walk only through their own areas, except to or from a desk or an appointment that they
  couldn't reach that way.
- The service can't see escorts between duties, so after an engagement it takes them to walk
  straight back to their desk. Someone who's called at short notice sets out now, from there or from
  as far as they've got. The minutes until they arrive are uncovered.
- An escort sets out for a duty as late as they can. Once they have, they're taken to go all the way
  and then walk back, even if the duty is canceled or undone by a late report.
- An escort who withdraws halfway along a walkway finishes it.
- A calendar entry means that someone can't escort, so it shouldn't list the visit's own meetings.
  One with no place is at their desk. A new calendar replaces all of the old one, its past included.
- Each withdrawal that's left after a clearing is listed, and counts toward the day's 50, even if
  two now have the same times.

**Long meetings**
- After a long meeting, guests are late for the next one, or miss it. Later meetings don't move.
  One in the same room is missed if the long one takes all of its minutes.
- After a late report, the meeting's escort is taken to have stayed, unless they were due elsewhere
  meanwhile or may no longer lead that group there, and then those minutes are uncovered. If the
  guests were due to change escorts in that room, it's the outgoing escort or nobody.
- Being due elsewhere is an appointment, a withdrawal, another party's duty or a meeting in another
  room. So is the walk to that appointment or meeting, begun as late as possible, and one to a duty
  that they've set out for. The same guests' next meeting doesn't count, as they weren't there.
- An escort who was due elsewhere is only counted on once they're free and could have walked back.
- A report for a visit that was ended gets 409 `ended`, unless it's refused for another reason.
- The reply to an escort's report includes the duties that are over. An escort who is also the
  visit's host or a receptionist gets the whole visit.
- Nobody is leading guests on a day that's still to come, so its escorts' reports get 404. Once the
  day is over, whoever led a meeting's last minute gets `day_is_over`, as the host does.
- After a report, it's the new end that counts. So an escort whose turn has stopped can't report
  that meeting again, even if the first report was theirs.

**People and quotas**
- Nobody signs up. An admin isn't an employee, so can't host or escort.
- Someone who is removed loses their duties, and their name is never reused. Their visits stay
  booked, for reception to cancel.
- Past visits, with their guests' names, are kept for good.
- A map has up to 64 areas, 500 places and 2,000 walkways of 1 to 60 minutes. There can be 50,000
  employees and 500 volunteers, each with 50 appointments and 50 withdrawals a day.
- A visit has up to 50 guests and 20 meetings of 10 attendees, and is at most two years ahead. A
  day takes 1,000 guests, and 100,000 legs.
- No employee has a quota or a rate of their own. One host can fill a day with 20 bookings, and each
  change to a hard day holds up all other writes for seconds.
