// The backups that have been tried for a request.
import calls
import widgets/dialog
import ../../src/findings { ShownBackup }
import ../../src/requests { ShownRequest }
import ../../src/rows { Outcome }
import ../../src/tries
import ./backup_labels { BackupName }
import ./try_words { OutcomeBadge }

pub view Tried(shown: ShownRequest, backups: List<ShownBackup>) {
  if backups.is_empty() { return }
  <section>
    <h2>"Already tried"</h2>
    <ul class="list backups tried">
      for backup in backups {
        if backup.outcome is some(outcome) {
          <TriedRow shown={shown} backup={backup} outcome={outcome}/>
        }
      }
    </ul>
  </section>
}

view TriedRow(shown: ShownRequest, backup: ShownBackup, outcome: Outcome) {
  live decision = calls.deciding_on(outcome)

  action undo() {
    skip if running

    detail = "This is for a try that was recorded by mistake, or that looked for the wrong path."
    if await dialog.confirm("Undo the try of {backup.label}?", detail: detail, accept: "Undo it") {
      await Server.tries.undo(shown.summary.id, backup.id, @decision.seen)
    }
  }

  <li tabindex="-1">
    <div><BackupName backup={backup} today={shown.today}/></div>
    <OutcomeBadge backup={backup} outcome={outcome} offer={shown.situation.offer}/>
    if backup.may.has(:undo_try) {
      <button class="ghost" aria-label="Undo the try of {backup.label}" on.click={undo()}>
        "Undo"
      </button>
    }
  </li>
}
