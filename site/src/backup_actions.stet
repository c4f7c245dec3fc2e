// The menu on each row of the list of backups.
import calls
import icons { Icon }
import time { Date }
import widgets/dialog
import widgets/menus
import ../../src/backups { ListedBackup }
import ./backup_forms { EditBackupDialog, NewBackupDialog }
import ./deadlines { short_date }

pub view BackupActions(backup: ListedBackup, today: Date) {
  live facts = backup.facts
  live label = @facts.details.label
  live is_reserved = backup.needed_by.any(need => need.reserved_by is not none)
  live decision = calls.deciding_on(@facts)
  var is_editing = false
  var is_listing_next = false

  action mark_erased() {
    skip if running

    detail = erase_warning(backup, today)
    if await dialog.confirm(
      "Mark {@label} erased?",
      detail: detail,
      accept: "Mark it erased",
      is_destructive: true,
    ) {
      await Server.backups.mark_erased(@decision.seen)
    }
  }

  action remove() {
    skip if running

    detail = "This is for a backup that was listed by mistake. {who_needs(backup)}"
    if await dialog.confirm(
      "Remove {@label}?",
      detail: detail,
      accept: "Remove it",
      is_destructive: true,
    ) {
      await Server.backups.remove(@decision.seen)
    }
  }

  <menus.Menu class="ghost icon" aria-label="Actions for {@label}">
    view label() { <Icon name={icons.ellipsis}/> }
    if @facts.is_erased {
      <menus.MenuItem on.click={await Server.backups.put_back(@decision.seen)}>
        "Put back on the shelf"
      </menus.MenuItem>
    } else {
      <menus.MenuItem on.click={@is_editing = true}>"Edit"</menus.MenuItem>
      <menus.MenuItem on.click={@is_listing_next = true}>"List another like it"</menus.MenuItem>
      <menus.MenuItem disabled={not backup.may_erase} on.click={mark_erased()}>
        "Mark erased"
      </menus.MenuItem>
      <menus.MenuItem disabled={@is_reserved} on.click={remove()}>
        "Remove from the list"
      </menus.MenuItem>
    }
  </menus.Menu>
  if @is_editing {
    <EditBackupDialog backup={@facts} on.close={@is_editing = false}/>
  }
  if @is_listing_next {
    <NewBackupDialog like={@facts.details} today={today} on.close={@is_listing_next = false}/>
  }
}

fn erase_warning(backup: ListedBackup, today: Date) -> Text {
  erases_on = backup.facts.details.erases_on
  if erases_on <= today { return who_needs(backup) }
  "It isn't due to be erased until {short_date(erases_on, today)}. {who_needs(backup)}"
}

fn who_needs(backup: ListedBackup) -> Text {
  (last_for, needed_by) = (backup.facts.last_for.size, backup.needed_by.size)
  if last_for > 0 {
    "It's the last chance for {last_for.with_noun("open request", "open requests")}."
  } else if needed_by > 0 {
    "It could help with {needed_by.with_noun("open request", "open requests")}, but it isn't the last chance for any."
  } else {
    "No open request needs it."
  }
}
