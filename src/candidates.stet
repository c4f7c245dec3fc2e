// Which backups could hold a good copy of a folder, and for how much longer. These are pure
// functions, which the screens, the mutations and the store's rules all go by.
import time { Date }
import ./rows { Backup }

// What a request is looking for. `tried` has the ids of the backups that were tried for it.
pub data Search { area_id: Text, last_changed: Date, noticed: Date, tried: List<Text> = [] }

// `is_reserved` says whether the backup is reserved for any request at all.
pub data Entry { id: Text, backup: Backup, is_reserved: Bool }

// Whether a backup is a candidate, or else the first reason that it isn't. One that's `overdue` has
// passed its erase date, and nobody has reserved it or marked it erased.
pub type Standing = candidate | tried | other_area | too_early | too_late | erased | overdue

pub fn Search.standing(self, entry: Entry, today: Date) -> Standing {
  claim (result is :candidate) == could_hold_good_copy(self, entry, today)

  details = entry.backup.details
  if @tried.has(entry.id) { return :tried }
  if not details.area_ids.has(@area_id) { return :other_area }
  if details.taken_on < @last_changed { return :too_early }
  if details.taken_on > @noticed { return :too_late }
  if entry.backup.erasure is not none { return :erased }
  if details.erases_on < today and not entry.is_reserved { return :overdue }
  :candidate
}

// This is the brief's rule. A reservation keeps a backup past its erase date.
spec fn could_hold_good_copy(search: Search, entry: Entry, today: Date) -> Bool {
  details = entry.backup.details
  details.area_ids.has(search.area_id)
    and search.last_changed <= details.taken_on <= search.noticed
    and entry.backup.erasure is none
    and (today <= details.erases_on or entry.is_reserved)
    and not search.tried.has(entry.id)
}

// Returns the candidates among `entries`, newest first.
pub fn Search.candidates(self, entries: [Entry], today: Date) -> List<Entry> {
  claim is_permutation(result, entries.filter(entry => could_hold_good_copy(self, entry, today)))
  claim every i in 1..result.size {
    result[i - 1].backup.details.taken_on >= result[i].backup.details.taken_on
  }

  var found = entries.filter(entry => @standing(entry, today) is :candidate)
  found.sort_by(entry => -entry.backup.details.taken_on.day_number())
  found
}

// Returns the backups that would be candidates if their erase dates hadn't passed.
pub fn Search.overdue(self, entries: [Entry], today: Date) -> List<Entry> {
  entries.filter(entry => @standing(entry, today) is :overdue)
}

// Returns the day that the last of these candidates is to be erased. That needn't be the newest
// one's, since a monthly backup outlives the nightly ones that follow it.
pub fn last_chance(candidates: [Entry]) -> Date? {
  claim (result is none) == candidates.is_empty()
  claim if result is some(day) {
    (any entry in candidates { entry.backup.details.erases_on == day })
      and (every entry in candidates { entry.backup.details.erases_on <= day })
  }

  candidates.max_by(entry => entry.backup.details.erases_on.day_number())?.backup.details.erases_on
}

// The harm to avoid is that the desk trusts the day that it's shown, and finds every copy gone.
pub proof fn no_copy_is_lost_by_waiting(
  search: Search,
  entries: [Entry],
  today: Date,
  later: Date,
) {
  claim if last_chance(search.candidates(entries, today)) is some(day) and later <= day {
    not search.candidates(entries, later).is_empty()
  }
}
