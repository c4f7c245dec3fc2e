// The backups that bear on a request.
import icons { Icon }
import locale
import time { Date }
import ../../src/candidates { Standing }
import ../../src/findings { Findings, ShownBackup }
import ../../src/requests { ShownRequest }
import ../../src/rows { RequestDetails }
import ./backup_labels { BackupName, Reserved }
import ./candidate_actions { CandidateActions }
import ./deadlines { short_date }
import ./try_words { why_unlikely }

pub view Candidates(shown: ShownRequest, found: Findings) {
  <section>
    <h2>"Candidates " <small class="muted">"newest first"</small></h2>
    if found.candidates.is_empty() {
      <p class="muted">
        "No listed backup is left that could hold a good copy."
        if found.older_copy is some(day) {
          " There's an older one from {short_date(day, shown.today)}, which would lack the last change. To have it tried, the researcher can correct “Last changed” to that day."
        }
      </p>
    }
    <OverdueAlert labels={found.worth_a_look.map(backup => backup.label)}/>
    <ol class="list backups candidates">
      for backup in found.candidates {
        <CandidateRow
          shown={shown}
          backup={backup}
          clue={why_unlikely(backup, found.tried)}
          is_next={backup.id == found.try_next}
        />
      }
    </ol>
  </section>
}

view OverdueAlert(labels: List<Text>) {
  if labels.is_empty() { return }
  <p class="alert warning overdue">
    "Past the erase date, but not marked erased: {locale.list(labels)}. If one is still on the shelf, an operator can make it a candidate by moving that date."
  </p>
}

view CandidateRow(shown: ShownRequest, backup: ShownBackup, clue: Text?, is_next: Bool) {
  <li tabindex="-1" class.unlikely={clue is not none}>
    <div>
      <BackupName backup={backup} today={shown.today}/>
      if doubt_about(backup, shown.details) is some(doubt) {
        <small class="warning">{doubt}</small>
      }
      if clue is some(words) {
        <small class="clue"><span class="badge">"Unlikely"</span>" {words}"</small>
      }
      if is_next {
        <span class="badge success try-next"><Icon name={icons.arrow_right}/>"Try next"</span>
      }
      if backup.reserved_by is some(name) { <Reserved by={name}/> }
    </div>
    <span class="two-lines lifetime">
      <strong class={deadlines.tone(backup.erases_on, shown.today)}>
        {lifetime(backup.erases_on, shown.today)}
      </strong>
      <small>{short_date(backup.erases_on, shown.today)}</small>
    </span>
    <div class="row buttons"><CandidateActions shown={shown} backup={backup}/></div>
  </li>
}

fn lifetime(erases_on: Date, today: Date) -> Text {
  days = time.days_between(today, erases_on)
  if days < 0 { return "Held past its date" }
  if days == 0 { "Last day" } else { "{days.with_noun("day", "days")} left" }
}

// Dates don't say which of two things on one day came first.
fn doubt_about(backup: ShownBackup, details: RequestDetails) -> Str? {
  match (backup.taken_on == details.last_changed, backup.taken_on == details.noticed) {
    (true, true) => "It may lack that day's change, or have the damage."
    (true, false) => "It may lack the change that was made that day."
    (false, true) => "It may have the damage that was noticed that day."
    (false, false) => none
  }
}

pub view RuledOut(backups: List<ShownBackup>, today: Date) {
  if backups.is_empty() { return }
  <details>
    <summary>"Why not the {backups.size.with_noun("other backup", "other backups")}?"</summary>
    <ul class="list backups ruled-out">
      for backup in backups {
        <li>
          <div><BackupName backup={backup} today={today}/></div>
          <span class="muted">{reason(backup.standing)}</span>
        </li>
      }
    </ul>
  </details>
}

table reason(standing: Standing) -> Str {
  :too_early  => "From before the last change"
  :too_late   => "From after the discovery"
  :erased     => "Erased"
  :overdue    => "Past its erase date"
  :tried      => "Already tried"
  :other_area => "Of another storage area"
  :candidate  => ""
}
