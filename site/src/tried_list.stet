// The backups that have been tried for a request.
import calls
import widgets/dialog
import ../../src/findings { ShownBackup }
import ../../src/requests { ShownRequest }
import ../../src/rows { Outcome }
import ../../src/summaries { Offer }
import ../../src/tries
import ./candidate_list { BackupName }
import ./reason_dialogs { complaint_label }
import ./try_dialog { outcome_label }

pub view Tried(shown: ShownRequest, backups: List<ShownBackup>) {
  if backups.is_empty() { return }
  <section>
    <h2>"Already tried"</h2>
    <ul class="list backups tried">
      for backup in backups {
        if backup.outcome is some(outcome) {
          <TriedRow shown={shown} backup={backup} outcome={outcome}/>
        }
      }
    </ul>
  </section>
}

// A good copy only stops being the one on offer when its researcher turns it down. This doesn't go
// by the complaint, since older tries have none.
pub fn is_turned_down(backup: ShownBackup, offer: Offer?) -> Bool {
  backup.outcome == some(:good) and offer?.backup_id != backup.id
}

view TriedRow(shown: ShownRequest, backup: ShownBackup, outcome: Outcome) {
  live decision = calls.deciding_on(outcome)

  action undo() {
    skip if running

    detail = "This is for a try that was recorded by mistake, or that looked for the wrong path."
    if await dialog.confirm("Undo the try of {backup.label}?", detail: detail, accept: "Undo it") {
      await Server.tries.undo(shown.summary.id, backup.id, @decision.seen)
    }
  }

  <li tabindex="-1">
    <div><BackupName backup={backup} today={shown.today}/></div>
    if is_turned_down(backup, shown.situation.offer) {
      <span class="badge warning">
        "Good, but turned down"
        if backup.complaint is some(complaint) { ": {complaint_label(complaint)}" }
      </span>
    } else {
      <span class="badge {if outcome is :good { "success" } else { "danger" }}">
        {outcome_label(outcome)}
      </span>
    }
    if backup.may.has(:undo_try) {
      <button class="ghost" aria-label="Undo the try of {backup.label}" on.click={undo()}>
        "Undo"
      </button>
    }
  </li>
}
