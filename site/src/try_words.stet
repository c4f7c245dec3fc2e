// The words for a try: what it found, why its copy was turned down, and what it shows.
import ../../src/findings { ShownBackup }
import ../../src/rows { Complaint, Outcome }
import ../../src/summaries { Offer }

pub table outcome_label(outcome: Outcome) -> Str {
  :good       => "Good"
  :damaged    => "Damaged"
  :spoiled    => "Damaged (spoiled)"
  :unreadable => "Damaged (unreadable)"
  :missing    => "Missing"
}

pub table outcome_meaning(outcome: Outcome) -> Str {
  :good       => "The folder is restored, for the researcher to check."
  :damaged    => "The folder is there, but it's spoiled or can't be read."
  :spoiled    => "The folder is there, but it's spoiled."
  :unreadable => "The backup can't be read."
  :missing    => "The folder isn't in this backup."
}

// This is how the researcher puts it, and the next is how it's told afterward.
pub table complaint_choice(complaint: Complaint) -> Str {
  :damaged_too       => "It's damaged too"
  :lacks_latest_work => "It lacks my latest work"
  :something_else    => "Something else"
}

pub table complaint_label(complaint: Complaint) -> Str {
  :damaged_too       => "damaged too"
  :lacks_latest_work => "lacks the latest work"
  :something_else    => "something else"
}

// A good copy only stops being the one on offer when its researcher turns it down. This doesn't go
// by the complaint, since older tries have none.
pub fn is_turned_down(backup: ShownBackup, offer: Offer?) -> Bool {
  backup.outcome == some(:good) and offer?.backup_id != backup.id
}

pub view OutcomeBadge(backup: ShownBackup, outcome: Outcome, offer: Offer?) {
  if is_turned_down(backup, offer) {
    <span class="badge warning">
      "Good, but turned down"
      if backup.complaint is some(complaint) { ": {complaint_label(complaint)}" }
    </span>
  } else {
    <span class="badge {if outcome is :good { "success" } else { "danger" }}">
      {outcome_label(outcome)}
    </span>
  }
}

// Returns none unless the backup is an unlikely candidate.
pub fn why_unlikely(backup: ShownBackup, tried: [ShownBackup]) -> Text? {
  id = try backup.unlikely_by
  cause = tried.first_where(it => it.id == id) else panic("a request's tries are all listed")
  match (cause.complaint, cause.outcome) {
    (some(:lacks_latest_work), _) => "The newer copy from {cause.label} lacked the latest work."
    (some(:damaged_too), _) => "The older copy from {cause.label} was damaged too."
    (_, some(:spoiled)) => "The folder was already spoiled in {cause.label}."
    (_, some(:missing)) => "The folder was already missing in {cause.label}."
    else => panic("no other try shows anything")
  }
}
