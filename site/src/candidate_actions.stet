// What an operator can do with one of a request's candidates.
import calls
import icons { Icon }
import widgets/dialog
import ../../src/findings { ShownBackup }
import ../../src/requests { ShownRequest }
import ../../src/reservations
import ./try_dialog { TryDialog }

pub view CandidateActions(shown: ShownRequest, backup: ShownBackup) {
  live id = shown.summary.id
  live holder = calls.deciding_on(backup.reserved_by)
  var is_recording = false

  action release() {
    skip if running

    if backup.erases_on < shown.today {
      detail = "It's past its erase date, so it will be presumed gone once nobody has it reserved."
      if not await dialog.confirm("Release {backup.label}?", detail: detail, accept: "Release it") {
        return
      }
    }

    await Server.reservations.release(@id, backup.id, @holder.seen)
  }

  if backup.may.has(:reserve) {
    <button
      aria-label="Reserve {backup.label}"
      on.click={await Server.reservations.reserve(@id, backup.id)}
    >
      <Icon name={icons.lock}/>
      "Reserve"
    </button>
  }
  if backup.may.has(:release) {
    <button aria-label="Release {backup.label}" on.click={release()}>
      <Icon name={icons.lock_open}/>
      "Release"
    </button>
  }
  if backup.may.has(:record_try) {
    <button
      class.primary={backup.reserved_by is not none}
      aria-label="Record a try of {backup.label}"
      on.click={@is_recording = true}
    >
      "Record a try"
    </button>
  }
  if @is_recording {
    <TryDialog shown={shown} backup={backup} on.close={@is_recording = false}/>
  }
}
