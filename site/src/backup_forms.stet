// The dialogs in which an operator lists a backup, or corrects one.
import editing { Draft }
import time { Date }
import widgets/dialog
import widgets/toasts
import ../../src/areas
import ../../src/backups { BackupFacts }
import ../../src/rows { BackupDetails }
import ./layout { Field }

// With `like`, the new backup starts with that one's areas and location, and is kept for as long.
pub view NewBackupDialog(today: Date, like: BackupDetails? = none, on.close) {
  var draft = Draft<BackupDetails>.blank().preset((edit new) => {
    new.taken_on.set(today)
    earlier = like else return
    new.area_ids.set(earlier.area_ids)
    new.location.set(earlier.location)
    keep_for(edit new, time.days_between(earlier.taken_on, earlier.erases_on))
  })

  <dialog.AlertDialog aria-label="List a backup" on.close={on.close()}>
    <form
      edits={edit @draft}
      key="new backup"
      on.submit={
        _ = await Server.backups.add(form)
        toasts.show("The backup is listed.", kind: :success)
        on.close()
      }
    >
      <h2>"List a backup"</h2>
      <BackupFields backup={edit @draft} on.cancel={on.close()}/>
    </form>
  </dialog.AlertDialog>
}

pub view EditBackupDialog(backup: BackupFacts, on.close) {
  var draft = Draft.of(backup.details)

  <dialog.AlertDialog aria-label="Edit backup" on.close={on.close()}>
    <form
      edits={edit @draft}
      key={backup.id}
      on.submit={
        await Server.backups.update(backup.id, form)
        on.close()
      }
    >
      <h2>"Edit backup"</h2>
      <BackupFields backup={edit @draft} on.cancel={on.close()}/>
    </form>
  </dialog.AlertDialog>
}

view BackupFields(edit backup: Draft<BackupDetails>, on.cancel) {
  live storage_areas = Server.areas.list()

  <Field label="Label" value={edit @backup.label} placeholder="LTO-0412" required autofocus/>
  <fieldset class="choices">
    <legend>"Storage areas that it covers"</legend>
    for area in @storage_areas else [] {
      <label>
        <input type="checkbox" value={area.id} checked={edit @backup.area_ids}/>
        {area.details.name}
      </label>
    }
    if @storage_areas?.is_empty() == true { <a href="/areas">"Add a storage area first."</a> }
  </fieldset>
  <div class="pair">
    <Field label="Taken on" type="date" value={edit @backup.taken_on} required/>
    <Field label="To be erased on" type="date" value={edit @backup.erases_on} required/>
  </div>
  <div class="row">
    <small class="muted">"Keep it for"</small>
    for days in [14, 30, 90, 365] {
      <button type="button" class="small" on.click={keep_for(edit @backup, days)}>
        "{days} days"
      </button>
    }
  </div>
  <Field
    label="Where it's kept"
    hint="This is optional, and only operators see it."
    value={edit @backup.location}
    placeholder="Tape library, slot 14"
  />
  <footer>
    <button type="button" on.click={on.cancel()}>"Cancel"</button>
    <button class="primary">"Save"</button>
  </footer>
}

fn keep_for(edit backup: Draft<BackupDetails>, days: Int) {
  if backup.taken_on.value()?.plus_days(days) is some(day) { backup.erases_on.set(day) }
}
