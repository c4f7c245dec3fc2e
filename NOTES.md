# Notes

## Open questions
- **How should an address be shown if mail has no ASCII form for it?** The ticket asks for the plain
  ASCII form that its mail goes to, but mail to zoë@example.com goes to just that, and a look-alike
  letter can come before the @ too. For now each such letter is shown by its number, as in
  `zo\x{EB}@example.com`.

## Rules that must always hold

### Who may do what
- A **researcher** asks for folders, and sees only their own requests, with the names and dates of
  the backups that bear on them. Anyone who joins is a researcher.
- An **operator** also sees every request, keeps the lists of storage areas and backups, reserves
  backups and records tries.
- An **admin** is an operator who also gives out roles.
- A visitor sees nothing but the way in.
- No reply tells a researcher anything of another's request, except that an overdue backup is
  reserved. They aren't told by whom, or for what.
- No researcher is ever sent another person's email address.
- Operators and admins are shown each address in ASCII, as its mail is sent.

### Candidates and the queue
- A candidate covers the request's storage area, was taken between the last change and the
  discovery, isn't erased, and hasn't been tried for that request. Every such backup is a candidate.
- Candidates are listed newest first.
- The request whose last candidate disappears soonest is first in the queue.

### Unlikely candidates
- A candidate is unlikely just when a try that counts for its request makes it so. Every other is
  likely, and the likely last chance is the latest erase date among those.
- A try that's missing, spoiled, or turned down as damaged too makes every candidate from a later day
  unlikely, if its backup was taken after the day of the last change. A copy that's turned down as
  lacking the latest work makes every one from an earlier day unlikely. No other try shows anything.
- A try counts only for its own request, while that has the path and storage area that it had at the
  try, and by the dates as they now stand. It counts once its backup is erased, but not once it's
  undone.
- A try that was saved before the app learned from tries never counts, even if its copy is turned
  down afterward.
- Being unlikely never changes which backups are candidates, their order, the last chance or the
  queue's usual order.

### Backups
- Only operators change the storage areas and the backups. Each marks a backup erased in their own
  name.
- A backup that one operator has reserved can't be marked erased, or removed, by another. Nor can
  another change its label, its storage areas or the day it was taken.
- No erasure or removal ends a request's last chance or its likely last chance, or brings either
  forward, without a warning. If the warning has changed since it was shown, the operator is refused
  and has to look again.
- While a request has only unlikely candidates, no overdue backup that would be likely for it is
  marked erased or removed without a warning.
- "Mark all erased" marks exactly the backups that its dialog counted, or none. It never marks one
  whose erase date is still to come.
- An operator reserves in their own name, and only a candidate of an open request. It stays a
  candidate for as long as it's reserved.
- No operator can end another's reservation, even by closing the request. An admin can, and so can
  the request's researcher, as by closing it or correcting it so that the backup no longer fits.

### Requests
- Nobody asks in someone else's name, or changes what they asked for. No request is ever deleted.
- A path is saved as it was typed, and that's what an operator is shown and copies.
- No researcher changes another's request, or adds to its history.
- Only a candidate can be tried, so no backup has two tries for one request.
- Only the researcher confirms the result, and a folder only counts as recovered after a good try.
- Only the researcher says what's wrong with a copy, as they turn it down.
- A try is only undone by an operator, and only while its request is open.
- A request's history tells of each reservation and try, and of its end or undoing, in the name of
  whoever did it. It's never rewritten.
- However much is written on a request, the desk can open it, close it and reach all of its history.
- However many requests have ended, each can be reached from Ended, and from its researcher's list.

### Quotas
- A researcher can't ask, or reopen a request, while they have 50 open.
- Once they've added 300 events to their histories in a day (UTC), they can't ask, correct, write or
  reopen until the next. They can always answer a copy, accept a loss or close a request.
- Operators have no quota, and can reopen a closed request for a researcher who is at theirs.
- The quotas are for each account, and there's none for all of them together.

## Other rules that a user would notice

### Candidates and the queue
- A backup that was taken on the day of the last change, or of the discovery, is a candidate, and
  carries a warning.
- A backup counts through its erase date, and is presumed gone from the next day, unless it's
  reserved. Operators are told to check the shelf, and moving the date makes it a candidate again.
- A reservation keeps an overdue backup a candidate for other people's requests too. They lose it as
  soon as the reservation ends, and the queue says "Check the shelf" of any that's left with none.
- Requests with the same last chance go in the order that they were asked. Those with no candidate
  come last, and stay open in case a backup is listed later.
- A reserved candidate counts as disappearing on its erase date, so reserving it doesn't move its
  request down the queue.
- A request whose copy is waiting stays in the queue, placed by the candidates that it has left. A
  tried backup is no candidate, so a good try may move it down.
- The queue marks a request once its researcher has written or turned a copy down, until someone
  else does something on that request's screen.

### What the tries show
- An unlikely candidate looks different in the list and on the timeline, and names a try that makes
  it so, for the researcher too. It can be reserved and tried, and while it's left the loss can't be
  accepted.
- Where the likely last chance is earlier than the last chance, the request's page, the queue and the
  researcher's list show both. Where there are candidates but none is likely, they say "Only unlikely
  backups are left". They do both while a copy is waiting too, since it may be turned down.
- If only unlikely candidates are left, a request's page names just the overdue backups that would be
  likely if their erase dates were moved. With no candidate, it names every overdue one that fits.
  The queue says "Check the shelf" if it names any, unless a copy is waiting.
- An operator can sort the queue by likely last chance: earliest first, those with none last, and
  ties in the queue's usual order.
- Operators see one candidate marked "Try next". Of the likely ones that no other operator has
  reserved for the request, it's the middle one in the list, or the lower of the middle two. There's
  no mark while a copy is waiting for an answer.
- On the timeline, a good copy's pin is "Turned down" once its researcher has turned it down,
  whichever choice they made, or if there were none to make. It's "Good" while it waits for an answer,
  and once it's confirmed.
- A recovered request has a timeline, and a lost or closed one doesn't.

### Reservations and tries
- A backup can be reserved for several requests, but by only one operator for each. If two operators
  have it reserved, neither can mark it erased.
- Not even an admin can mark a backup erased while another's reservation stands. They can release it
  and then erase it, and so can an operator on a request of their own. The history says who did.
- A try needs no reservation, but not even an admin can record one over another operator's.
  Recording it ends the reservation.
- Any operator can undo a try, and the history keeps both the try and the undoing.
- A good try has to say where the copy is. Until the researcher answers, no other try is recorded
  and the request can't be corrected.
- A damaged try has to say whether the folder was spoiled or the backup unreadable. Turning a copy
  down has to say, besides the reason, whether it's damaged too, lacks the latest work, or something
  else. The list of tries and the history show these choices, and older entries have none.
- A copy that's turned down stays tried, and so does every backup when a request is corrected.

### Requests
- Anyone can join under any name, and ask for any path. So a request's page shows operators and
  admins the researcher's email address beside their name, also when the request has ended or the
  account is disabled.
- There and on People, jo@münchen.example is shown as `jo@xn--mnchen-3ya.example`. People still join
  and sign in with an address as they type it.
- A request's page shows the newest 100 entries of its history, oldest first, and new ones appear at
  once. Going back shows the 100 before those in their place, and so on to the first, with none
  skipped or repeated. The box for a message is under the newest.
- A correction's entry gives the old path, storage area, dates and story. The area goes by its name
  today, and if it has been removed, the entry says so in place of the name.
- In a request's history, each entry that its researcher made is marked as the researcher's.
- The researcher confirms the request's result, and not each try's. They accept or turn down a good
  copy, or accept the loss when nothing is left to try.
- An operator can close a request without a result, giving a reason, and can reopen a closed one.
  Only its researcher reopens one whose result they confirmed.
- Ending a request ends its reservations, and it takes no messages until it's reopened.

### Paths
- Wherever a path or a folder's name is shown, every space is kept. A path's parts, which end at a /
  or a \, run from left to right. A click selects the whole path.
- The request's page and the dialog for a try say if the path begins or ends with a space, or has a
  character that can't be seen. That includes a no-break space, and the joiners in some emoji.
- The field that a path is typed in, and the title of the browser's tab, are drawn by the browser's
  own rules.

### Mail
- The researcher is mailed when a copy is ready, when the last candidate is tried in vain, and when
  the desk writes to them or closes their request.
- They get one mail for each open request whose last candidate is marked erased or removed, unless a
  copy is waiting for their answer. It says that no backup is left to try, and not that any was
  tried. An erase date that merely passes sends none, and nor does erasing or removing a backup that
  had already stopped being a candidate.
- No mail names a folder, and nobody is mailed about what they did themselves.

### Backups and storage areas
- The dialogs for marking a backup erased and for removing it say how many open requests would have
  no candidate without it. Apart from those, they say how many would keep a candidate but get an
  earlier last chance, and the earliest of those new dates. The operator can still go ahead.
- Those dialogs also count the open requests that have an unlikely candidate, and whose likely last
  chance would end or come earlier, unless there are none. That count includes a request with only
  unlikely candidates, if the backup is overdue and would be likely for it. A request can be in this
  count and another. The warning has changed if it's about different requests, even just as many.
- A backup covers one or more storage areas. It can't be taken in the future, or erased before it's
  taken, and damage can't be noticed in the future or before the last change.
- Two backups can share a label only if one is marked erased. Storage areas have different names.
- A backup that was marked erased by mistake can be put back. One that's reserved or has been tried
  can't be removed, and a reserved one keeps its storage areas and the day it was taken.
- A storage area can't be removed while a backup or a request names it.
- Only operators see where a backup is kept. They can also invite researchers and disable them.

### Marking the due backups erased
- The "Due for erasure" tab has "Mark all erased" whenever it has a backup. It's for the whole tab,
  whatever search or page the table shows, apart from those that another operator has reserved. Its
  dialog names those, and doesn't count them.
- Its dialog says how many it will mark, and gives the first ten labels and how many more there are.
  The earliest erase date comes first, and ties go by label, ignoring case and with T2 before T10.
- The dialog has the same warnings as for one backup, about losing all of these together.
- Going ahead leaves the desk as if the operator had marked each singly, in that order, with the same
  history entries and mail. Each can be put back singly.
- It's refused, and marks none, unless the tab has the same backups as when the dialog opened, with
  the same ones left out and the same warning. An edit that changes none of those doesn't stop it.

### Lists
- A table's search looks for each word by itself, so "Tape A" also finds Tape B.
- Ended shows a page at a time, with the one that was asked last on top. Its search, filters and sorts
  cover every ended request, and ties go to whoever asked first. The search reads the path, the
  researcher, the storage area, the result, and the day of asking, as in "Jan 8, 2027".
- "My requests" has those with a copy to check, then the other open ones, then those that have ended,
  each newest first. All the open ones are on its first page, and each page has 100 that have ended.
- A tab on the Backups screen shows only its own backups. Until those have come it says that it's
  waiting, and not that it's empty. So does Ended, when its search or a filter changes.
