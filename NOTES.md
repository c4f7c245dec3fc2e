# Notes

## Open questions
The brief leaves these open. Each says what the app does today.

1. **Is a backup erased once its erase date has passed, if nobody has marked it?** It counts through
   its erase date, and is presumed gone from the next day, unless it's reserved. Operators are told
   to check the shelf, and moving the date makes it a candidate again.
2. **Does "between the last change and the discovery" include those two days?** Yes, since leaving
   out a good copy is worse than trying a bad one. Such a candidate carries a warning.
3. **Is a try final?** No. Any operator can undo one while its request is open, since a slip or a
   mistyped path would otherwise hide a good copy. The history keeps both the try and the undoing.
4. **What if the operator who reserved a backup is away?** An admin can release the reservation, and
   the request's history says who did. Not even an admin can mark the backup erased while it stands.
   But they can release it and then erase it, and so can an operator on a request of their own. The
   alternative is that only its holder ever releases it.
5. **Which result does the researcher confirm?** The request's, and not each try's. They accept or
   turn down a good copy, or accept the loss when nothing is left to try.
6. **Should a reservation keep an overdue backup for other people's requests too?** It does, since
   the backup is still there and may be their last chance. So another researcher can tell that it's
   reserved, though not by whom or for what. When that reservation ends, the other requests lose the
   backup at once, and the queue says "Check the shelf" of any that it leaves with none.
7. **How does the desk know who is asking?** It doesn't. Anyone with a mailbox can join under any
   name, even another member's, and ask for any path, and a request shows only that name. So an
   operator could hand a folder to a stranger. The alternatives are to show operators the
   researcher's address on the request, and to let in only invited people (share/joining.stet).
8. **Are the quotas below right?** The brief has none, but without them one account could stop the
   operators' screens. They're for each account, so with 1,500 backups, some 80 accounts that all
   file their costliest requests can still stop the Backups screen. Only invitations prevent that.
9. **Should a reserved candidate count as disappearing on its erase date?** It does, so a request
   whose backup is safely reserved can be ahead of one that's about to lose its last. The
   alternative is to put it behind those that have no reservation.
10. **When is a backup someone's "last chance", as it's erased?** Only when they have no other
    candidate. So erasing a monthly backup early can move a request's last chance to today, after a
    dialog that says it isn't the last chance for any. The alternative is to warn of that too.
11. **Should a researcher be mailed when their last candidate is erased, or passes its date?** They
    aren't. Only their request's page and their list say so.

## Rules that must always hold

### Who may do what
- A **researcher** asks for folders, and sees only their own requests, with the names and dates of
  the backups that bear on them. Anyone who joins is a researcher.
- An **operator** also sees every request, keeps the lists of storage areas and backups, reserves
  backups and records tries.
- An **admin** is an operator who also gives out roles.
- A visitor sees nothing but the way in.
- No reply tells a researcher anything of another's request, except as question 6 says.

### Candidates and the queue
- A candidate covers the request's storage area, was taken between the last change and the
  discovery, isn't erased, and hasn't been tried for that request. Every such backup is a candidate.
- Candidates are listed newest first.
- The request whose last candidate disappears soonest is first in the queue.

### Backups
- Only operators change the storage areas and the backups. Each marks a backup erased in their own
  name.
- A backup that one operator has reserved can't be marked erased, or removed, by another. Nor can
  another change its label, its storage areas or the day it was taken.
- An operator reserves in their own name, and only a candidate of an open request. It stays a
  candidate for as long as it's reserved.
- No operator can end another's reservation, even by closing the request. An admin can, and so can
  the request's researcher, as by closing it or correcting it so that the backup no longer fits.

### Requests
- Nobody asks in someone else's name, or changes what they asked for. No request is ever deleted.
- No researcher changes another's request, or adds to its history.
- Only a candidate can be tried, so no backup has two tries for one request.
- Only the researcher confirms the result, and a folder only counts as recovered after a good try.
- A try is only undone by an operator, and only while its request is open.
- A request's history tells of each reservation and try, and of its end or undoing, in the name of
  whoever did it. It's never rewritten.

### Quotas
- A researcher can't ask, or reopen a request, while they have 50 open.
- Once they've added 300 events to their histories in a day (UTC), they can't ask, correct, write or
  reopen until the next. They can always answer a copy, accept a loss or close a request.
- Operators have no quota, and can reopen a closed request for a researcher who is at theirs.

## Other rules that a user would notice
- Requests with the same last chance go in the order that they were asked. Those with no candidate
  come last, and stay open in case a backup is listed later.
- Reserving a backup doesn't move its request down the queue, and nor does a copy that's waiting to
  be confirmed, since the researcher may turn it down.
- The queue marks a request once its researcher has written or turned a copy down, until someone
  else does something on that request's screen.
- A backup can be reserved for several requests, but by only one operator for each. If two operators
  have it reserved, neither can mark it erased.
- A try needs no reservation, but not even an admin can record one over another operator's.
  Recording it ends the reservation.
- A good try has to say where the copy is. Until the researcher answers, no other try is recorded
  and the request can't be corrected.
- A copy that's turned down stays tried, and so does every backup when a request is corrected.
- An operator can close a request without a result, giving a reason, and can reopen a closed one.
  Only its researcher reopens one whose result they confirmed.
- Ending a request ends its reservations, and it takes no messages until it's reopened.
- The researcher is mailed when a copy is ready, when the last candidate is tried in vain, and when
  the desk writes to them or closes their request. The mail names no folder.
- A backup covers one or more storage areas. It can't be taken in the future, or erased before it's
  taken, and damage can't be noticed in the future or before the last change.
- Two backups can share a label only if one is marked erased. Storage areas have different names.
- A backup that was marked erased by mistake can be put back. One that's reserved or has been tried
  can't be removed, and a reserved one keeps its storage areas and the day it was taken.
- A storage area can't be removed while a backup or a request names it.
- Only operators see where a backup is kept. They can also invite researchers and disable them.
