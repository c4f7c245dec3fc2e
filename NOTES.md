# Notes

## Rules that must always hold

### Who may do what
- A visitor sees nothing but the way in.
- A **researcher** asks for folders, and sees only their own requests, with the names and dates of
  the backups that bear on them. Anyone who joins is a researcher. They never change another's
  request or add to its history, and are never sent another person's email address. No reply tells
  them anything of another's request, except that an overdue backup is reserved.
- An **operator** also sees every request, and where each backup is kept. Only operators change the
  storage areas and the backups, reserve and try backups, and invite and disable researchers.
- An **admin** is an operator who also gives out roles.
- Everyone asks, reserves, tries and marks a backup erased in their own name.
- Operators are shown each email address in ASCII, as its mail is sent. A letter that mail has no
  ASCII form for is shown by its number, as in `zo\x{EB}@example.com`. Its owner signs in with it
  as they typed it.

### Candidates and the queue
- A backup is a candidate just when it covers the request's storage area, was taken between the last
  change and the discovery (both days included), isn't erased or overdue, and hasn't been tried for
  that request. Candidates are listed newest first.
- A backup counts through its erase date. From the next day it's **overdue**, and is presumed gone
  unless it's reserved, or until that date is moved.
- A request's **last chance** is the latest erase date among its candidates, reserved or not. The
  earliest last chance is first in the queue. Requests with none come last, and ties go to whoever
  asked first.

### Unlikely candidates
- A candidate is unlikely just when a try that counts for its request makes it so. Every other is
  likely, and the **likely last chance** is the latest erase date among those.
- A try that's missing, spoiled, or turned down as damaged too makes every candidate from a later day
  unlikely, if its backup was taken after the day of the last change. A copy that's turned down as
  lacking the latest work makes every one from an earlier day unlikely. No other try shows anything.
- A try counts only for its own request, while that has the path and storage area that it had at the
  try, and by the dates as they now stand. It counts once its backup is erased, but not once it's
  undone. One that was saved before the app learned from tries never counts, even if its copy is
  turned down afterward.
- An unlikely candidate is a candidate in every other way. It keeps its place in the list and counts
  for the last chance, it can be reserved and tried, and while it's left the loss can't be accepted.

### Reserved backups
- Only a candidate of an open request is reserved. A backup can be reserved for several requests, but
  by only one operator for each.
- While it's reserved, it stays a candidate past its erase date, for other people's requests too.
  Nobody can remove it, or change its storage areas or the day it was taken.
- While one operator has it reserved, no other can mark it erased, change its label, or record a try
  of it for that request. That goes for an admin too, and if two have reserved it, for both.
- Only its operator, an admin or the request's researcher ends a reservation, so no other operator
  can close the request. It ends when it's released, when the backup is tried for that request or
  marked erased, when the request ends, or when a correction means that the backup no longer fits.

### Warnings
- No backup is marked erased or removed without a warning of all that this costs the open requests.
  For "Mark all erased", that's the cost of losing them all together. The warning counts:
  - those that could use the backup, even an overdue one, and would have no candidate without it;
  - those that would keep a candidate but get an earlier last chance, with the earliest new date;
  - those that have an unlikely candidate, and whose likely last chance would end or come earlier.
    That includes one with only unlikely candidates, if the backup is overdue and would be likely for
    it. A request can be in this count and another.
- If the warning has changed since it was shown, the operator is refused and has to look again. It
  has changed if the first or the last count is of different requests, even just as many.
- "Mark all erased" marks exactly the backups that its dialog counted, or none, and never one whose
  erase date is still to come. It's refused just when the tab's backups, those that are left out or
  the warning have changed since the dialog opened.

### Requests and tries
- Only its researcher says what a request asks for. Its path is saved as it was typed, and that's
  what an operator is shown and copies.
- Only a candidate can be tried, so no backup has two tries for one request. Only an operator undoes
  a try, which any of them can, and only while its request is open.
- Only the researcher confirms the result, or says what's wrong with a copy as they turn it down. A
  folder only counts as recovered after a good try.
- A request's history tells of each reservation and try, and of its end or undoing, in the name of
  whoever did it. It's never rewritten, and no request is ever deleted.
- However much is written on a request, the desk can open it, close it and reach all of its history.
  However many have ended, each can be reached from Ended, and from its researcher's list.

### Quotas
- A researcher can't ask, or reopen a request, while they have 50 open.
- Once they've added 300 events to their histories in a day (UTC), they can't ask, correct, write or
  reopen until the next. They can always answer a copy, accept a loss or close a request.
- Operators have no quota, and can reopen a closed request for a researcher who is at theirs.

## Other rules that a user would notice

### The queue
- A request with no candidate stays open, in case a backup is listed later.
- A request whose copy is waiting stays in the queue, placed by the candidates that it has left. A
  tried backup is no candidate, so a good try may move it down.
- The queue marks a request once its researcher has written or turned a copy down, until someone
  else does something on that request's screen.
- An operator can sort the queue by likely last chance: earliest first, those with none last, and
  ties in the queue's usual order.

### What a request shows
- A candidate that was taken on the day of the last change, or of the discovery, carries a caution.
- An unlikely candidate looks different in the list and on the timeline, and names a try that makes
  it so, for the researcher too.
- Where the likely last chance is earlier than the last chance, the request's page, the queue and the
  researcher's list show both. Where there are candidates but none is likely, they say "Only unlikely
  backups are left". They do both while a copy is waiting too, since it may be turned down.
- A request's page names the overdue backups that are worth a look. With no candidate, that's every
  one that fits. With only unlikely ones, it's those that would be likely if their erase dates were
  moved. The queue says "Check the shelf" if it names any, unless a copy is waiting.
- Operators see one candidate marked "Try next". Of the likely ones that no other operator has
  reserved for the request, it's the middle one in the list, or the lower of the middle two. There's
  no mark while a copy is waiting for an answer.
- An open or a recovered request has a timeline. There a good copy's pin is "Turned down" once its
  researcher has turned it down, for whatever reason, and otherwise "Good".
- Operators see the researcher's email address beside their name, also when the request has ended or
  the account is disabled.

### Tries and results
- A try needs no reservation.
- A good try has to say where the copy is. Until the researcher answers, no other try is recorded
  and the request can't be corrected.
- A damaged try has to say whether the folder was spoiled or the backup unreadable. Turning a copy
  down has to say, besides the reason, whether it's damaged too, lacks the latest work, or something
  else. The list of tries and the history show these choices, and older entries have none.
- A copy that's turned down stays tried, and so does every backup when a request is corrected.
- The researcher confirms the request's result, and not each try's. They accept or turn down a good
  copy, or accept the loss when nothing is left to try.
- An operator can close a request without a result, giving a reason, and can reopen a closed one.
  Only its researcher reopens one whose result they confirmed. A request that has ended takes no
  messages.

### History
- A request's page shows the newest 100 entries, oldest first, and new ones appear at once. Going
  back shows the 100 before those in their place, and so on to the first, with none skipped or
  repeated. The box for a message is under the newest.
- Each entry that the request's researcher made is marked as the researcher's.
- A correction's entry gives the old path, storage area, dates and story. The area goes by its name
  today, and if it has been removed, the entry says so in place of the name.

### Paths
- Wherever a path or a folder's name is shown, every space is kept. A path's parts, which end at a /
  or a \, run from left to right. A click selects the whole path.
- The request's page and the dialog for a try say if the path begins or ends with a space, or has a
  character that can't be seen. That includes a no-break space, and the joiners in some emoji.

### Mail
- The researcher is mailed when a copy is ready, when the last candidate is tried in vain, and when
  the desk writes to them or closes their request.
- They get one mail for each open request whose last candidate is marked erased or removed, unless a
  copy is waiting for their answer. It says that no backup is left to try, and not that any was
  tried. An erase date that merely passes sends none, and nor does erasing or removing a backup that
  had already stopped being a candidate.
- No mail names a folder, and nobody is mailed about what they did themselves.

### Backups and storage areas
- A backup covers one or more storage areas. It can't be taken in the future, or erased before it's
  taken, and damage can't be noticed in the future or before the last change.
- Two backups can share a label only if one is marked erased. Storage areas have different names.
- A backup that was marked erased by mistake can be put back.
- A backup that has been tried can't be removed, and nor can a storage area that a backup or a
  request names.

### "Mark all erased"
- The "Due for erasure" tab offers it whenever it has a backup. It's for the whole tab, whatever
  search or page the table shows, apart from those that another operator has reserved. Its dialog
  names those, and doesn't count them.
- Its dialog says how many it will mark, and gives the first ten labels and how many more there are.
  The earliest erase date comes first, and ties go by label, ignoring case and with T2 before T10.
- Going ahead leaves the desk as if the operator had marked each singly, in that order, with the same
  history entries and mail. Each can be put back singly.

### Lists
- A table's search looks for each word by itself, so "Tape A" also finds Tape B.
- Ended shows a page at a time, with the one that was asked last on top. Its search, filters and sorts
  cover every ended request, and ties go to whoever asked first. The search reads the path, the
  researcher, the storage area, the result, and the day of asking, as in "Jan 8, 2027".
- "My requests" has those with a copy to check, then the other open ones, then those that have ended,
  each newest first. All the open ones are on its first page, and each page has 100 that have ended.
- A tab on the Backups screen shows only its own backups. Until those have come it says that it's
  waiting, and not that it's empty. So does Ended, when its search or a filter changes.
