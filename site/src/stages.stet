// How far a request has got, in words.
import time { Date }
import ../../src/summaries { Stage, Summary }
import ./deadlines { short_date }

pub table stage_label(stage: Stage) -> Str {
  :queued       => "In the queue"
  :in_progress  => "Being tried"
  :to_confirm   => "To confirm"
  :nothing_left => "No candidates"
  :recovered    => "Recovered"
  :lost         => "Not recovered"
  :closed       => "Closed"
}

pub table stage_tone(stage: Stage) -> Literal {
  :queued          => ""
  :in_progress     => "primary"
  :to_confirm      => "warning"
  :nothing_left    => "danger"
  :recovered       => "success"
  :lost or :closed => ""
}

pub view StageBadge(stage: Stage) {
  <span class="badge {stage_tone(stage)}">{stage_label(stage)}</span>
}

pub fn prospects(request: Summary, today: Date) -> Text {
  day = request.last_chance else return "No listed backup is left to try."
  chances(request.erase_dates.size, day, today)
}

pub fn chances(candidate_count: Int, last_chance: Date, today: Date) -> Text {
  count = candidate_count.with_noun("backup", "backups")
  if last_chance < today {
    "{count} could hold a good copy, and only a reservation keeps that chance alive."
  } else {
    "{count} could hold a good copy. The last chance is {short_date(last_chance, today)}."
  }
}
