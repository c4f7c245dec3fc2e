# Reviews

## 9 January 2027, at a7d53ab

**Tried.** On the built server: a visitor and a stranger on someone else's request, a time zone that's
a day behind, two "Mark all erased" calls at once, killing the server in the middle of them, and
floods of requests. On the page: a lost reply, a double press, a slow or dead network, a restart and
other people's changes behind open dialogs, reloading a half-typed form, the years 1000 and 9999, odd
text, the queue's sorts and a phone's width. No saved data was lost, nobody saw what wasn't theirs, and
"Mark all erased" always marked all or none.

Below, "the crate" is five backups of Home, on 9 January 2027:

| Backup | Taken | To be erased |
|-|-|-|
| Tape C | 30 December | 6 January |
| Tape B | 1 January | 8 January |
| Tape A | 2 January | 9 January |
| Tape D | 3 January | 10 January |
| Monthly | 1 January | 1 November |

### Bugs, worst first

1. **One researcher, within their quotas, can take the Ended screen away from every operator for good.**
   - *Input.* A researcher asks for a folder, with a path of 1,000 emoji and a story of 2,000, and closes
     the request. They do that 150 times a day for 120 days. An operator then opens Ended.
   - *Right answer.* The screen opens. It's the operators' only list of ended requests, and so their way
     to one that they need to reopen or look up. Anyone can join, and no request is ever deleted, so the
     desk can't undo this. The owner called it a fault when a long history did the same to one request.
   - *What it did.* No quota refused a call, and `queue/ended` ran out of memory. That was in a scene.
     On the built server, where an admin filed the same requests to save waiting, its reply was 63 MB at
     15,000. At 16,500 it was a 507, "this needs more than a request's memory limit". The asker's own
     list, `requests/mine`, failed in the same way from 12,000.

2. **A tab on the Backups screen shows another tab's backups until the server answers.**
   - *Input.* With the crate, mark Tape C erased and open Backups. Delay the replies to `backups/list` by
     8 seconds, and press "Erased". Or, from "Erased", go offline and press "Due for erasure".
   - *Right answer.* "Erased" lists only Tape C, or shows that it's still waiting. An operator goes by
     these lists to tell which tapes are gone and which to wipe.
   - *What it did.* Two seconds later "Erased" was selected and listed Monthly, Tape D, Tape A and Tape B,
     under the column "Erased", with no words to say that they were out of date. Offline, "Due for
     erasure" listed only the erased Tape C, and left out Tape A and Tape B. There the page did say that
     it couldn't be brought up to date. The tab is right again once a reply comes.

3. **A waiting copy moves its request down the queue, which NOTES.md rules out.**
   - *Input.* With the crate, one request was last changed and noticed on 3 January, so its only
     candidate is Tape D. Another runs from 31 December to 5 January. Try Tape D as good for the first.
   - *Right answer.* By NOTES.md it stays first: reserving "doesn't move its request down the queue. Nor
     does a copy that's waiting to be confirmed". But SPEC.md says that a tried backup is no candidate,
     so it may be that sentence that's wrong.
   - *What it did.* The request went from first to last, behind one whose last chance is 1 November.

### For the owner to decide
Each of these was seen. They may be deliberate, but could hurt someone.

- **One person with several accounts can take the Backups screen down.** The quotas are for each account,
  and mal+1@, mal+2@ and so on all join. With 1,500 backups on the shelf, 14 accounts each asked for 50
  folders that every backup fitted. `backups/list` then ran out of memory, and no backup can be marked
  erased from the page without it. With one such account its reply was already about 5 MB.
- **"Mark all erased" can be too large to go through,** as README.md says. It was on that same desk,
  with 1,200 due. The refusal says to "ask for less at once", which the button can't do.
- **Editing a backup ends a last chance with no warning and no mail.** Moving Tape D's erase date to
  yesterday left the first request of bug 3 with no candidate.
- **So does a try for someone else.** Tape D is past its date, reserved for Ann, and Bo's only candidate.
  Once it's tried for Ann, Bo is told that there's nothing left and is offered "Accept the loss", though
  the tape has just been read. His page does name it as past its date.
- **"Mark all erased" can mark a label that its dialog never showed.** While it was open, Tape A was
  relabeled Tape Z, and Tape C was marked erased and then put back. Going ahead marked both. NOTES.md
  allows that, but the ticket refuses if a backup "has joined or left the tab since the dialog opened".
- **It doesn't mention the operator's own reservations.** Olga reserved Tape A for a request that had
  other candidates. Her dialog listed it like the rest, and going ahead marked it erased.
- **"No open request needs it" is said of a backup whose good copy is still waiting for an answer.**
- **Putting a backup back tells nobody.** The researcher's last mail still says that no backup is left,
  and the history still ends with its erasure.
- **A warning that a last chance comes forward can turn out to be about someone else.** While Monthly's
  dialog said "1 open request, to Jan 10", Ann closed her request and Bo asked with the same dates.
  Going ahead wasn't refused. NOTES.md says that a warning has changed "if it's about different
  requests", but may mean only the one about likely last chances.
- **A recovered request's timeline leaves out the candidates that weren't tried,** though it still draws
  the backups that were ruled out.
