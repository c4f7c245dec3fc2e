// How far a request has got, in words.
import time { Date }
import ../../src/summaries { Stage, Summary }
import ./deadlines { short_date }

pub table stage_tone(stage: Stage) -> Literal {
  :queued          => ""
  :in_progress     => "primary"
  :to_confirm      => "warning"
  :nothing_left    => "danger"
  :recovered       => "success"
  :lost or :closed => ""
}

pub view StageBadge(stage: Stage) {
  <span class="badge {stage_tone(stage)}">{stage.label}</span>
}

pub const only_unlikely = "Only unlikely backups are left"

pub fn prospects(request: Summary, today: Date) -> Text {
  day = request.last_chance else return "No listed backup is left to try."
  count = request.erase_dates.size
  likely = request.likely_last_chance else return "{chances(count, day, today)} {only_unlikely}."
  if likely == day { return chances(count, day, today) }
  held = if likely < today { " Only a reservation keeps that alive." } else { "" }
  "{count.with_noun("backup", "backups")} could hold a good copy. The last chance is {short_date(day, today)}, but the likely last chance is {short_date(likely, today)}.{held}"
}

pub fn chances(candidate_count: Int, last_chance: Date, today: Date) -> Text {
  count = candidate_count.with_noun("backup", "backups")
  if last_chance < today {
    "{count} could hold a good copy, and only a reservation keeps that chance alive."
  } else {
    "{count} could hold a good copy. The last chance is {short_date(last_chance, today)}."
  }
}

// This goes with a copy that's waiting, if the tries have cast doubt on the last chance.
pub view OtherProspects(request: Summary, today: Date) {
  if request.stage is :to_confirm and request.likely_last_chance != request.last_chance {
    <p>"Besides that one, {prospects(request, today)}"</p>
  }
}
