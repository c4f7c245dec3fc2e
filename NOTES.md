# Notes

## Open questions
The brief leaves these open. Each says what the app does today.

1. **Is a backup erased once its erase date has passed, if nobody has marked it?** It counts through
   its erase date, and is presumed gone from the next day, unless it's reserved. Operators are told
   to check the shelf, and moving the date makes it a candidate again.
2. **Does "between the last change and the discovery" include those two days?** Yes, since leaving
   out a good copy is worse than trying a bad one. Such a candidate carries a warning.
3. **What if the operator who reserved a backup is away?** An admin can release the reservation, and
   the request's history says who did. Not even an admin can mark the backup erased while it stands.
4. **Which result does the researcher confirm?** The request's, and not each try's. They accept or
   turn down a good copy, or accept the loss when nothing is left to try.

## Rules that must always hold

### Who may do what
- A **researcher** asks for folders, and sees only their own requests, with the names and dates of
  the backups that bear on them. Anyone who joins is a researcher.
- An **operator** also sees every request, keeps the lists of storage areas and backups, reserves
  backups and records tries.
- An **admin** is an operator who also gives out roles.
- A visitor sees nothing but the way in.

### Candidates and the queue
- A candidate covers the request's storage area, was taken between the last change and the
  discovery, isn't erased, and hasn't been tried for that request. Every such backup is a candidate.
- Candidates are listed newest first.
- The request whose last candidate disappears soonest is first in the queue.

### Backups
- Only operators change the storage areas and the backups.
- A backup that one operator has reserved can't be marked erased, or removed, by another.
- An operator reserves in their own name, and only a candidate of an open request.
- No operator can end another's reservation. An admin can, and so can the request's researcher, by
  closing the request or changing it so that the backup no longer fits.

### Requests
- Nobody asks in someone else's name, or changes what they asked for. No request is ever deleted.
- Only a candidate can be tried, so no backup has two tries for one request.
- Only the researcher confirms the result, and a folder only counts as recovered after a good try.
- A request's history is never rewritten.
