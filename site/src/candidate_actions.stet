// What an operator can do with one of a request's candidates.
import calls
import icons { Icon }
import widgets/dialog
import ../../src/findings { ShownBackup }
import ../../src/requests { ShownRequest }
import ../../src/reservations

pub view CandidateActions(shown: ShownRequest, backup: ShownBackup) {
  live id = shown.summary.id
  live holder = calls.deciding_on(backup.reserved_by)

  action release() {
    skip if running

    if backup.erases_on < shown.today {
      detail = "It's past its erase date, so it will be presumed gone once nobody has it reserved."
      if not await dialog.confirm("Release {backup.label}?", detail: detail, accept: "Release it") {
        return
      }
    }

    await Server.reservations.release(@id, backup.id, @holder.seen)
  }

  if backup.may.has(:reserve) {
    <button
      aria-label="Reserve {backup.label}"
      on.click={await Server.reservations.reserve(@id, backup.id)}
    >
      <Icon name={icons.lock}/>
      "Reserve"
    </button>
  }
  if backup.may.has(:release) {
    <button aria-label="Release {backup.label}" on.click={release()}>
      <Icon name={icons.lock_open}/>
      "Release"
    </button>
  }
}
