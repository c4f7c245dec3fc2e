// What the dialogs say of the open requests, before a backup is marked erased or removed.
import time { Date }
import ../../src/backups { ListedBackup }
import ../../src/needs { EarlierChances, Warning }
import ./deadlines { short_date }

pub fn erase_warning(backup: ListedBackup, today: Date) -> Text {
  erases_on = backup.facts.details.erases_on
  if erases_on <= today { return who_needs(backup, today) }
  "It isn't due to be erased until {short_date(erases_on, today)}. {who_needs(backup, today)}"
}

pub fn who_needs(backup: ListedBackup, today: Date) -> Text {
  if warning_words(backup.facts.warning, "It's", today) is some(words) {
    words
  } else if not backup.needed_by.is_empty() {
    "It could help with {open_requests(backup.needed_by.size)}, but it isn't the last chance for any."
  } else {
    "No open request needs it."
  }
}

// `subject` is "It's" or "They're". Returns none if there's nothing to warn of.
pub fn warning_words(warning: Warning, subject: Str, today: Date) -> Text? {
  var sentences = List<Text>()
  if not warning.last_for.is_empty() {
    sentences.push("{subject} the last chance for {open_requests(warning.last_for.size)}.")
  }

  if warning.brings_forward is some(EarlierChances { request_count, earliest }) {
    to = if request_count == 1 { "to" } else { "the earliest to" }
    sentences.push(
      "This brings the last chance forward for {open_requests(request_count)}, {to} {short_date(earliest, today)}."
    )
  }

  if not warning.last_likely_for.is_empty() {
    sentences.push(
      "The likely last chance of {open_requests(warning.last_likely_for.size)} would end or come earlier."
    )
  }

  if sentences.is_empty() { none } else { sentences.join(" ") }
}

fn open_requests(count: Int) -> Text { count.with_noun("open request", "open requests") }
