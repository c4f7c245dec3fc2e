// How a list names a backup, and marks one that's reserved.
import icons { Icon }
import time { Date }
import ../../src/findings { ShownBackup }
import ./deadlines { short_date }

pub view BackupName(backup: ShownBackup, today: Date) {
  <strong class="label">{backup.label}</strong>
  <small>
    "Taken {short_date(backup.taken_on, today)}"
    if not backup.location.is_blank() { " · {backup.location}" }
  </small>
}

pub view Reserved(by: Str) {
  <span class="badge primary"><Icon name={icons.lock}/>"Reserved by {by}"</span>
}
