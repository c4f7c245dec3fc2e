// The menu on each row of the list of backups.
import calls { Seen }
import icons { Icon }
import time { Date }
import widgets/dialog
import widgets/menus
import ../../src/backups { ListedBackup }
import ./backup_forms { EditBackupDialog, NewBackupDialog }
import ./warnings { erase_warning, who_needs }

pub view BackupActions(backup: ListedBackup, today: Date) {
  live facts = backup.facts
  live label = @facts.details.label
  live is_reserved = backup.needed_by.any(need => need.reserved_by is not none)
  live decision = calls.deciding_on(@facts)
  var is_editing = false
  var is_listing_next = false

  // These two send the facts that their warning was made from, so they're refused just when it has
  // gone out of date. `decision` would also stop them for a change that the warning shows.
  action mark_erased() {
    skip if running

    // allow(unchecked-edit): it's taken as the warning is written, so no refresh can change it
    seen = Seen.of(backup.facts)
    detail = erase_warning(backup, today)
    if await dialog.confirm(
      "Mark {@label} erased?",
      detail: detail,
      accept: "Mark it erased",
      is_destructive: true,
    ) {
      await Server.backups.mark_erased(seen)
    }
  }

  action remove() {
    skip if running

    // allow(unchecked-edit): it's taken as the warning is written, so no refresh can change it
    seen = Seen.of(backup.facts)
    detail = "This is for a backup that was listed by mistake. {who_needs(backup, today)}"
    if await dialog.confirm(
      "Remove {@label}?",
      detail: detail,
      accept: "Remove it",
      is_destructive: true,
    ) {
      await Server.backups.remove(seen)
    }
  }

  <menus.Menu class="ghost icon" aria-label="Actions for {@label}">
    view label() { <Icon name={icons.ellipsis}/> }
    if @facts.is_erased {
      <menus.MenuItem on.click={await Server.backups.put_back(@decision.seen)}>
        "Put back on the shelf"
      </menus.MenuItem>
    } else {
      <menus.MenuItem on.click={@is_editing = true}>"Edit"</menus.MenuItem>
      <menus.MenuItem on.click={@is_listing_next = true}>"List another like it"</menus.MenuItem>
      <menus.MenuItem disabled={not backup.may_erase} on.click={mark_erased()}>
        "Mark erased"
      </menus.MenuItem>
      <menus.MenuItem disabled={@is_reserved} on.click={remove()}>
        "Remove from the list"
      </menus.MenuItem>
    }
  </menus.Menu>
  if @is_editing {
    <EditBackupDialog backup={@facts} on.close={@is_editing = false}/>
  }
  if @is_listing_next {
    <NewBackupDialog like={@facts.details} today={today} on.close={@is_listing_next = false}/>
  }
}
