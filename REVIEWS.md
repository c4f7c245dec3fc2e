# Reviews

## 9 January 2027, at a7d53ab

**Tried.** On the built server: a visitor and a stranger on someone else's request, a time zone that's
a day behind, two "Mark all erased" calls at once, killing the server in the middle of them, and
floods of requests. On the page: a lost reply, a double press, a slow or dead network, a restart and
other people's changes behind open dialogs, reloading a half-typed form, the years 1000 and 9999, odd
text, the queue's sorts and a phone's width. No saved data was lost, nobody saw what wasn't theirs, and
"Mark all erased" always marked all or none.

Below, "the crate" is five backups of Home, on 9 January 2027:

| Backup | Taken | To be erased |
|-|-|-|
| Tape C | 30 December | 6 January |
| Tape B | 1 January | 8 January |
| Tape A | 2 January | 9 January |
| Tape D | 3 January | 10 January |
| Monthly | 1 January | 1 November |

### Bugs, worst first

1. **One researcher, within their quotas, can take the Ended screen away from every operator for good.**
   - *Input.* A researcher asks for a folder, with a path of 1,000 emoji and a story of 2,000, and closes
     the request. They do that 150 times a day for 120 days. An operator then opens Ended.
   - *Right answer.* The screen opens. It's the operators' only list of ended requests, and so their way
     to one that they need to reopen or look up. Anyone can join, and no request is ever deleted, so the
     desk can't undo this. The owner called it a fault when a long history did the same to one request.
   - *What it did.* No quota refused a call, and `queue/ended` ran out of memory. That was in a scene.
     On the built server, where an admin filed the same requests to save waiting, its reply was 63 MB at
     15,000. At 16,500 it was a 507, "this needs more than a request's memory limit". The asker's own
     list, `requests/mine`, failed in the same way from 12,000.

2. **A tab on the Backups screen shows another tab's backups until the server answers.**
   - *Input.* With the crate, mark Tape C erased and open Backups. Delay the replies to `backups/list` by
     8 seconds, and press "Erased". Or, from "Erased", go offline and press "Due for erasure".
   - *Right answer.* "Erased" lists only Tape C, or shows that it's still waiting. An operator goes by
     these lists to tell which tapes are gone and which to wipe.
   - *What it did.* Two seconds later "Erased" was selected and listed Monthly, Tape D, Tape A and Tape B,
     under the column "Erased", with no words to say that they were out of date. Offline, "Due for
     erasure" listed only the erased Tape C, and left out Tape A and Tape B. There the page did say that
     it couldn't be brought up to date. The tab is right again once a reply comes.

3. **A waiting copy moves its request down the queue, which NOTES.md rules out.**
   - *Input.* With the crate, one request was last changed and noticed on 3 January, so its only
     candidate is Tape D. Another runs from 31 December to 5 January. Try Tape D as good for the first.
   - *Right answer.* By NOTES.md it stays first: reserving "doesn't move its request down the queue. Nor
     does a copy that's waiting to be confirmed". But SPEC.md says that a tried backup is no candidate,
     so it may be that sentence that's wrong.
   - *What it did.* The request went from first to last, behind one whose last chance is 1 November.

### For the owner to decide
Each of these was seen. They may be deliberate, but could hurt someone.

- **One person with several accounts can take the Backups screen down.** The quotas are for each account,
  and mal+1@, mal+2@ and so on all join. With 1,500 backups on the shelf, 14 accounts each asked for 50
  folders that every backup fitted. `backups/list` then ran out of memory, and no backup can be marked
  erased from the page without it. With one such account its reply was already about 5 MB.
- **"Mark all erased" can be too large to go through,** as README.md says. It was on that same desk,
  with 1,200 due. The refusal says to "ask for less at once", which the button can't do.
- **Editing a backup ends a last chance with no warning and no mail.** Moving Tape D's erase date to
  yesterday left the first request of bug 3 with no candidate.
- **So does a try for someone else.** Tape D is past its date, reserved for Ann, and Bo's only candidate.
  Once it's tried for Ann, Bo is told that there's nothing left and is offered "Accept the loss", though
  the tape has just been read. His page does name it as past its date.
- **"Mark all erased" can mark a label that its dialog never showed.** While it was open, Tape A was
  relabeled Tape Z, and Tape C was marked erased and then put back. Going ahead marked both. NOTES.md
  allows that, but the ticket refuses if a backup "has joined or left the tab since the dialog opened".
- **It doesn't mention the operator's own reservations.** Olga reserved Tape A for a request that had
  other candidates. Her dialog listed it like the rest, and going ahead marked it erased.
- **"No open request needs it" is said of a backup whose good copy is still waiting for an answer.**
- **Putting a backup back tells nobody.** The researcher's last mail still says that no backup is left,
  and the history still ends with its erasure.
- **A warning that a last chance comes forward can turn out to be about someone else.** While Monthly's
  dialog said "1 open request, to Jan 10", Ann closed her request and Bo asked with the same dates.
  Going ahead wasn't refused. NOTES.md says that a warning has changed "if it's about different
  requests", but may mean only the one about likely last chances.
- **A recovered request's timeline leaves out the candidates that weren't tried,** though it still draws
  the backups that were ruled out.

## 9 January 2027, second review, at 26648cc

The code is the same as at the review above, so this one looked elsewhere, and didn't retry those bugs.

**Tried.** On the built server: a mail relay that refuses one mailbox, no mail settings, data saved by
two older builds, going back to an older build, a data file cut short, a second server on the same
data, ten years of nightly backups (36,200 erased, also in Chromium), and the queue behind 36,000
corrections. In scenes: invitations, odd addresses and paths, an operator who is demoted or disabled,
two people on one browser, a clock that's set back, two edits of one backup, the tables' searches and
filters, and other people's changes behind the dialogs for trying, undoing, turning down and closing.
No saved data was lost, nobody was sent what wasn't theirs, and nothing was slow.

Below, "the hunt" is Ann's request for /home/ann/thesis on 8 January 2027, as `start_hunt` in
src/desk.tests sets it up. Its candidates are D30, D31 and J1 to J4, taken from 30 December to 4 January
and each kept for ten days, and Monthly, taken on 5 January and kept until 4 November.

### Bugs, worst first

1. **A stranger's request can look exactly like a member's, email address and all.**
   - *Input.* In the hunt, a stranger joins under Ann's name as `ann@exаmple.com`, where the "а" of the
     domain is Cyrillic (U+0430). They need to get mail at that domain, which is another one,
     `xn--exmple-4nf.com`. They ask for Ann's folder, with her dates, and an operator opens each request.
   - *Right answer.* The operator can tell the two apart, or the address is refused. The owner had the
     address put on the page because "the two requests look the same", and README.md makes it the only
     check before a copy of someone's folder is handed over.
   - *What it did.* The built server mailed the code to `ann@xn--exmple-4nf.com`, let the stranger join,
     and gave operators the address in its Cyrillic form. In Chromium, the pictures of the two requests'
     pages were the same, byte for byte. Both read "ann@example.com".

2. **A request's page gives operators a different path from the one that was asked for.**
   - *Input.* Ask for `/home/ann/run  7/final`, with two spaces before the 7, and open it as an operator.
   - *Right answer.* Both spaces are there. The page is where an operator learns what to restore. With
     the wrong path they'd record "missing", which uses up a good backup and makes the later ones unlikely.
   - *What it did.* The server kept both spaces. In Chromium, the page and the dialog for a try showed
     `/home/ann/run 7/final`, and selecting the page's path to copy it also gave one space. A folder with
     a Hebrew name is misplaced too: /home/ann/NAME/2026/07 was drawn as /home/ann/2026/07/NAME.

### For the owner to decide
Each of these was seen. They may be deliberate, but could hurt someone.

- **Nobody is told to check the shelf while an unlikely candidate is left.** In the hunt, J2 is tried as
  missing. On 12 January the three likely tapes are past their dates, but not marked erased. The queue
  says "Only unlikely backups are left", without "Check the shelf", and the request's page has no alert
  about them. "Mark all erased" offers all three with no warning, though they're Ann's best hope.
- **A correction can cost a researcher their last chance, with no warning.** Ann's only candidate was
  past its date, and reserved for her. She moved "Last changed" to the day after it was taken, which
  released it. Moving it back left her with "There's nothing left to try" and "Accept the loss". The
  form for correcting doesn't say what the new dates would find, as the form for asking does.
- **An operator who is restoring a backup isn't told that the path has been corrected.** Olga reserved
  J2, and Ann then corrected her path to /home/ann/phd/thesis. The queue's row looked the same, with no
  mark. Olga's "missing" was taken as a try of the new path, and made three candidates unlikely. Only a
  correction that comes while her dialog is open stops her, though the page does show the new path.
- **A request can be closed for a fault that has just been corrected.** While Olga typed "Not yours",
  Ann corrected /home/bo/thesis to /home/ann/thesis. Closing went through.
- **An unreadable backup is still everyone else's last chance.** A monthly tape was tried for Ann as
  unreadable. Bo's page still gave its erase date, 200 days off, as his last chance, and marked it "Try
  next", while his only other candidate had one day left. NOTES.md does say that a try counts only for
  its own request.
- **"Undo" can take back more than the operator saw.** While Omar's dialog for J2's good try was open,
  Ann turned the copy down as damaged too. Going ahead wasn't refused, so J2 became "Try next" and
  nothing was unlikely. When his page was offline as Olga undid that try and recorded a new good one,
  going ahead withdrew her new copy.
- **Editing a tried backup changes what the researcher is told of their copy.** While J2's copy waited
  for Ann, Omar gave J2 another label, area and day, as for a tape that's used again. Her page then said
  "It was restored from P9, as it was on Jan 8", which is after she noticed the damage.
- **A disabled operator is still shown as working on a request.** The queue said "Being tried by cy",
  and another operator's try of that backup was refused, with nothing to say that Cy had gone.
- **A colleague's change can close or block a backup's form.** Listing a backup pushed the row that was
  being edited onto page 2, which closed its dialog, though a notice quoted what had been typed. And
  once a ticked storage area is removed, "List a backup" is refused, with no box left to untick.
