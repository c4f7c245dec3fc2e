// The menu on each row of the list of backups.
import calls { Seen }
import icons { Icon }
import time { Date }
import widgets/dialog
import widgets/menus
import ../../src/backups { ListedBackup }
import ../../src/needs { EarlierChances, Warning }
import ./backup_forms { EditBackupDialog, NewBackupDialog }
import ./deadlines { short_date }

pub view BackupActions(backup: ListedBackup, today: Date) {
  live facts = backup.facts
  live label = @facts.details.label
  live is_reserved = backup.needed_by.any(need => need.reserved_by is not none)
  live decision = calls.deciding_on(@facts)
  var is_editing = false
  var is_listing_next = false

  // These two send the facts that their warning was made from, so they're refused just when it has
  // gone out of date. `decision` would also stop them for a change that the warning shows.
  action mark_erased() {
    skip if running

    // allow(unchecked-edit): it's taken as the warning is written, so no refresh can change it
    seen = Seen.of(backup.facts)
    detail = erase_warning(backup, today)
    if await dialog.confirm(
      "Mark {@label} erased?",
      detail: detail,
      accept: "Mark it erased",
      is_destructive: true,
    ) {
      await Server.backups.mark_erased(seen)
    }
  }

  action remove() {
    skip if running

    // allow(unchecked-edit): it's taken as the warning is written, so no refresh can change it
    seen = Seen.of(backup.facts)
    detail = "This is for a backup that was listed by mistake. {who_needs(backup, today)}"
    if await dialog.confirm(
      "Remove {@label}?",
      detail: detail,
      accept: "Remove it",
      is_destructive: true,
    ) {
      await Server.backups.remove(seen)
    }
  }

  <menus.Menu class="ghost icon" aria-label="Actions for {@label}">
    view label() { <Icon name={icons.ellipsis}/> }
    if @facts.is_erased {
      <menus.MenuItem on.click={await Server.backups.put_back(@decision.seen)}>
        "Put back on the shelf"
      </menus.MenuItem>
    } else {
      <menus.MenuItem on.click={@is_editing = true}>"Edit"</menus.MenuItem>
      <menus.MenuItem on.click={@is_listing_next = true}>"List another like it"</menus.MenuItem>
      <menus.MenuItem disabled={not backup.may_erase} on.click={mark_erased()}>
        "Mark erased"
      </menus.MenuItem>
      <menus.MenuItem disabled={@is_reserved} on.click={remove()}>
        "Remove from the list"
      </menus.MenuItem>
    }
  </menus.Menu>
  if @is_editing {
    <EditBackupDialog backup={@facts} on.close={@is_editing = false}/>
  }
  if @is_listing_next {
    <NewBackupDialog like={@facts.details} today={today} on.close={@is_listing_next = false}/>
  }
}

fn erase_warning(backup: ListedBackup, today: Date) -> Text {
  erases_on = backup.facts.details.erases_on
  if erases_on <= today { return who_needs(backup, today) }
  "It isn't due to be erased until {short_date(erases_on, today)}. {who_needs(backup, today)}"
}

fn who_needs(backup: ListedBackup, today: Date) -> Text {
  if warning_words(backup.facts.warning, "It's", today) is some(words) {
    words
  } else if not backup.needed_by.is_empty() {
    "It could help with {open_requests(backup.needed_by.size)}, but it isn't the last chance for any."
  } else {
    "No open request needs it."
  }
}

// `subject` is "It's" or "They're". Returns none if there's nothing to warn of.
pub fn warning_words(warning: Warning, subject: Str, today: Date) -> Text? {
  var sentences = List<Text>()
  if not warning.last_for.is_empty() {
    sentences.push("{subject} the last chance for {open_requests(warning.last_for.size)}.")
  }

  if warning.brings_forward is some(EarlierChances { request_count, earliest }) {
    to = if request_count == 1 { "to" } else { "the earliest to" }
    sentences.push(
      "This brings the last chance forward for {open_requests(request_count)}, {to} {short_date(earliest, today)}."
    )
  }

  if not warning.last_likely_for.is_empty() {
    sentences.push(
      "The likely last chance of {open_requests(warning.last_likely_for.size)} would end or come earlier."
    )
  }

  if sentences.is_empty() { none } else { sentences.join(" ") }
}

fn open_requests(count: Int) -> Text { count.with_noun("open request", "open requests") }
