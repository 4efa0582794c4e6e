# Reviews

Bugs 1 to 4 and 7 have been fixed, and README.md lists the others as known limits. The owner has
decided that each of the ten questions keeps the answer that's described here.

## 2027-01-08, at 05efe62

**Tried.** On the built server: strangers on each visit route, odd names, dates and time zones,
eight repeats of a booking and eight reports at once, a kill and a restart, and 900 one-guest visits
on one day (under 1 s a booking). In scenes that run the real server on a simulated clock: late
reports, long meetings that overlap, short notice, new maps, public rooms and midnight. Three of the
random tests also ran for 90 s each. Nothing gave a 500, lost data, or showed a stranger a visit.

The cases use README.md's map, where oak is 3 minutes from the lobby and 1 from the cafe. Where it's
named, there's also an annex in the offices, 20 minutes beyond oak. Unless a case says otherwise,
everyone may enter the offices, has a desk in oak and hasn't volunteered, and Ann hosts Gil, who
arrives at 09:45.

### Bugs, worst first

**1. An unrelated change erases a gap, and gives the guests to an attendee who is still far away.**
- Input: Cat's desk is in the annex. Gil's meeting is in oak from 10:00 to 11:00, with Ann and Cat.
  Cat withdraws for the day at 09:00, and Ann does at 10:20. At 10:25 Cat clears her withdrawal, and
  the list rightly has her taking over at 10:45, with 10:20–10:45 uncovered. At 10:26 Vic, who has
  nothing to do with the visit, saves an empty calendar.
- Right: the list stays as it was. Cat is 19 minutes away (rules 1 and 4). NOTES.md takes an
  attendee to be in a meeting that has begun, but the service has just said when she can get there.
- Got: Cat takes over in oak at 10:26, and the gap is 10:20–10:26. Gil is alone for 19 minutes that
  nobody is told of.
- It needs no withdrawal by Cat. It's the same if the meeting is booked, or added by `PUT`, a few
  minutes before it starts. On the built server, a gap until 20:03 ended at 19:47.

**2. A late report credits an escort who was due elsewhere, so no gap is reported.**
- Input: Bob has Gil in oak from 10:00 to 11:00. He also attends a meeting of Vic's visit, in the
  cafe from 11:01 to 12:00. At 11:25 Ann reports that Gil's meeting will run until 11:45.
- Right: 11:00–11:25 is uncovered, and Bob isn't counted on after it. NOTES.md has an escort staying
  "unless they were due elsewhere meanwhile", and keeps an attendee in their meeting.
- Got: Bob has Gil from 10:00 to 11:45, with no gap.
- Likewise if Bob has only an appointment in the annex at 11:20, so has to leave at 11:00. A report
  at 11:20 has him in oak until 11:20, where he hands Gil over to Ann.

**3. A meeting that a long one has taken over isn't missed, and a report of it rewrites the past.**
- Input: Gil has oak from 10:00 to 11:00 and from 11:00 to 12:00, with Bob, who has withdrawn from
  12:00. At 10:30 Ann reports that meeting 0 will run until 12:30, and so takes over from Bob at
  12:00. At 12:20 she reports that meeting 1 will run until 12:45.
- Right: meeting 1 has `is_missed` true, and the second report gets 409 `missed`, as it would in
  another room. All of its minutes are the long one's (README.md, NOTES.md and the ticket).
- Got: `is_missed` is false, as it is in the ticket's case 5. The report gets 200, Ann's escorting
  from 12:00 to 12:20 is erased, and those minutes are listed as uncovered (rule 5).

**4. Guests are sent off the moment they arrive, so they can't be put back as late.**
- Input: add a public walkway of 4 minutes from the lobby to the cafe. Gil's one meeting is in oak
  from 11:00 to 12:00, with Ann, who is free all day. At 09:46 she changes his arrival to 10:30.
- Right: 200. "Guests wait in the lobby until it's time to go" (NOTES.md), and README.md only warns
  of an early walk if escorts are short.
- Got: the plan has Gil leaving for the cafe at 09:45, and the change gets 409 `has_begun`.
- It's the same on README.md's own map if the first meeting is in the cafe at 11:00.

**5. A late report lists a gap while the escort was in the room.**
- Input: Bob has Gil in oak from 10:00 to 12:00. He also has Vic's guest Hana there, from 10:00 to
  11:00. At 11:10 Bob reports that Hana's meeting will run until 11:30.
- Right: Bob has Hana throughout. He wasn't due elsewhere, and two guests are within the limit.
- Got: Bob gives Hana up at 11:00 and takes her back at 11:10, and those minutes are uncovered.

**6. Guests are kept far more than 15 minutes after their last meeting.**
- Input: Vic's guest Hana is in the annex from 10:30 to 11:00 with Vic, who has withdrawn from
  11:00. Gil is there from 10:30 to 11:05 with Bob, a volunteer, and Ann has withdrawn for the day.
  Hana is to walk out with them at 11:05. Ann reports ends of 11:18 at 11:04, 11:30 at 11:17, and
  11:43 at 11:29.
- Right: Hana sets out by 11:15 (NOTES.md).
- Got: each report keeps her longer. She waits in the annex until 11:43.

### For the owner to decide

Each of these follows README.md or NOTES.md, or they leave it open, but it could hurt a user.
- **Should an attendee's walk to a meeting count as an escort's does?** Cat, a volunteer, is due in
  the annex at 10:30, as an attendee. At 10:29 that visit is ended and Ann withdraws. Cat is given
  Gil in oak that minute, with no gap, though she'd be 19 minutes away.
- **Should a party that's still in the lobby be split for a new limit?** Four guests arrive at
  09:45 for 11:30, and at 09:46 the limit drops to 2. Their whole visit is uncovered, though both
  attendees are free. Sending the booking as it stands doesn't split them.
- **Should reception be warned of guests who can reach no meeting?** After a new map does that to
  Gil, the day's visits show `is_covered` true, and the handover list has nothing. Once he has
  arrived, a report of a later end, which he could reach, gets 200 and still plans nothing.
- **Should guests take a public way when nobody can escort them?** With a public walkway of 5
  minutes to the cafe, and Ann withdrawn, Gil is still sent to a meeting there through the offices,
  uncovered both ways.

## 2027-01-08, a second review, at 51d7d89

The code is the same as at the review above, so its bugs are still open. The numbers here go on from
its six, and the cases have the same map and defaults.

**Tried.** Repairs after a change that should alter nothing, attendees of two meetings, maps that
change under a booking, narrow clearances, late evenings, clocks that jump, odd employee names, the
directory's pages, one repeat key from two callers, two servers on one folder, a journal cut short,
and a day of 500 four-meeting visits with 500 volunteers (0.25 s a change, and no escort lost).

About 21,000 random days, with 380,000 changes, also went through the routes of a scratch build
whose clock could be set. None gave a 500. On the half of them with a fixed map and staff, no escort
was over a limit or had too little time between two duties. Each case below was then seen in the
committed program, either on the built server or in a scene.

### Bugs, worst first

**7. An unrelated change takes an escort from his guests, for a meeting that he never went to.**
- Input: Gil's meeting is in oak from 10:00 to 11:00, with Bob, and Ann has withdrawn from 10:00.
  Vic then books Hana, who arrives at 09:30, into the annex from 09:55 to 11:00, with Vic and Bob.
  The plan has Bob with Gil from 10:00, Vic with Hana, and no gap. At 10:20 Cat, who has nothing to
  do with either visit, saves an empty calendar.
- Right: nothing changes. Bob has been in Gil's meeting for 20 minutes, and NOTES.md has an attendee
  staying in one that has begun, and keeps the escorts that still work.
- Got: Bob gives Gil up at 10:20, and 10:20–11:03 is uncovered. He gets no duty in its place, and
  Hana's plan is as it was.

**8. Guests are still parked in a lounge that the map has closed.**
- Input: for a day next week, Gil has oak from 10:00 to 11:00 and from 13:00 to 14:00, so he waits
  in the cafe. The admin then sends the map with the cafe's `is_lounge` false, and still public.
- Right: he waits in the lobby, as the same booking does if it's made after the new map. NOTES.md
  has a break spent in a lounge or in one of the two rooms, and the cafe is now neither.
- Got: he waits in the cafe from 11:01 to 12:59, even after another repair of that day.

**9. An attendee isn't asked to escort in the room where she has her desk.**
- Input: add a lab, 2 minutes beyond oak, in an area of its own that allows 2. Dee's desk is in the
  lab, and she may enter that area but not the offices. Gil meets her there from 10:00 to 11:00.
- Right: Dee has Gil for the meeting, and only the two walks between oak and the lab are uncovered.
  She's free, may enter, and has no walk to make. NOTES.md lets her through to her desk.
- Got: 09:58–11:02 is uncovered, the whole meeting included.

**10. Each calendar costs a whole repair, even if its owner can't be asked to escort.**
- Input: on a map of 500 places, a day has 100 four-meeting visits and 100 volunteers. Another 1,000
  employees, none of whom hosts, attends or volunteers, each save a calendar with one appointment.
- Right: seconds. They affect no plan, and the same calendars take 0.5 s for a day with no visits.
- Got: 167 s, after which the list was the same. With 300 visits, 100 such calendars took 78 s.
  README.md has other writes waiting for each repair, and there may be 50,000 employees.

**11. A booking is accepted though its plan has the guests in the building after 24:00.**
- Input: add a lab that allows 1, a minute from both the lobby and the annex. Ann and Bob may enter
  it. Gil and Hana arrive at 22:00, and meet them in the annex from 23:00 to 23:50.
- Right: 400, since the guests have to be out by 24:00 (NOTES.md), or else two parties that leave
  through the lab. A `PUT` that moves the end from 23:30 to 23:50 does get 400.
- Got: 201, with one party that walks out through oak, uncovered from 23:50 to 24:13.

### For the owner to decide

- **Should anyone be able to take an escort away by naming them as an attendee?** Ann has Gil in oak
  from 10:00 to 11:00, as his host, with no attendees. At 10:20 Vic books a meeting in the lobby from
  then until 17:00, and lists her. Gil is uncovered at once. Ann can't decline, and can't see why:
  that visit gives her 404, and is in neither her duties nor her calendar.
- **Should an attendee of two meetings be moved by whatever is saved next?** Bob is to have Gil in
  oak from 10:30, when Ann withdraws. A later booking also lists him in the cafe from 10:00 to 11:00,
  and the plan still has no gap. If anyone saves a calendar at 10:28, he stays in the cafe, and
  10:30–11:01 is uncovered at two minutes' notice. If nobody does, he goes to Gil.
- **Is an attendee who withdraws from escorting still in their meeting?** Cat, a volunteer, attends
  in the annex from 10:00 to 11:00. Ann leaves Gil in oak at 11:00, so there's a gap until Cat comes
  at 11:20. If Cat withdraws from 10:00 to 11:00, that gap vanishes, and she's due in oak at 11:00.
- **Should a withdrawal that starts in the past show a gap?** At 10:30, reception records that Bob
  withdrew at 10:05, and gets 201. The list still has him with Gil until 10:30, with no gap.
- **Should a time zone that jumps over a visit be refused?** One that's 3 hours ahead by mistake gets
  204, and a visit that's 45 minutes off becomes the past. Sending the right zone straight back gets
  409. The visit can't be canceled, and its escort's withdrawal shows no gap.
- **Should the site's time stand still if the machine's clock goes back?** At 10:30 it's set back 40
  minutes, and Ann withdraws. The walk in that she led at 09:57 is then on record as Bob's.
