// How far a request has got, in a word or two.
import ../../src/summaries { Stage }

pub table stage_label(stage: Stage) -> Str {
  :queued       => "In the queue"
  :in_progress  => "Being tried"
  :to_confirm   => "To confirm"
  :nothing_left => "No candidates"
  :recovered    => "Recovered"
  :lost         => "Not recovered"
  :closed       => "Closed"
}

table stage_tone(stage: Stage) -> Literal {
  :queued          => ""
  :in_progress     => "primary"
  :to_confirm      => "warning"
  :nothing_left    => "danger"
  :recovered       => "success"
  :lost or :closed => ""
}

pub view StageBadge(stage: Stage) {
  <span class="badge {stage_tone(stage)}">{stage_label(stage)}</span>
}
