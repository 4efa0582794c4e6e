# Notes

## Open questions about the spec

- **Is a visit refused if nobody can escort part of it?** It's booked, and those minutes are
  reported as uncovered, so that reception can find someone.
- **Who may be asked to escort?** The visit's host, the attendees of its meetings, and employees
  who have volunteered. Nobody else is.
- **What if a group is larger than an area allows one escort to lead?** It's split into parties,
  each with an escort of its own.
- **Is there more than one site?** No. A server has one map and one time zone.

## What must always hold

1. Every minute that a visitor spends outside the public areas has exactly one responsible escort,
   or is reported as uncovered.
2. A handover happens only with both escorts in the same place, and no escort is in two places at
   once.
3. No escort leads more visitors than the area allows, even when groups are merged.
4. Nobody is asked to escort where they may not go, while they're busy or withdrawn, or sooner than
   they can walk there.
5. A repair never rewrites what has already happened. The one exception is a meeting that's reported
   to be running long after its end, whose guests are put back in the room.
6. Only its host and reception can see or change a whole visit.
