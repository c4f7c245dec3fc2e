// A drawing of when the backups around a request were taken. The band is the days on which a good
// copy could have been made.
import locale
import time { Date }
import ../../src/findings { Findings, ShownBackup }
import ../../src/rows { RequestDetails }
import ../../src/summaries { Offer }
import ./deadlines { short_date }
import ./try_words { is_turned_down, why_unlikely }

pub view Timeline(found: Findings, details: RequestDetails, offer: Offer?, today: Date) {
  live axis = Axis { first: found.first_day, last: found.last_day }

  // A backup can be tried and then left outside the drawing, by a correction to the dates.
  live tried = found.tried.filter(backup => found.first_day <= backup.taken_on <= found.last_day)
  live pins = pins_for(found.candidates + @tried + found.ruled_out)

  (start, end) = (@axis.percent(details.last_changed, 0.0), @axis.percent(details.noticed, 1.0))

  <figure class="timeline" aria-label="When the backups were taken">
    <div class="track" style.--levels="{(@pins.map(pin => pin.level).max() else 0) + 1}">
      <div
        class="band"
        style.left="{start.round_to(1)}%"
        style.right="{(100.0 - end).round_to(1)}%"
      ></div>
      for pin in @pins key pin.backup.id {
        words = describe(pin.backup, found.tried, offer)
        <span
          class="pin {look_of(pin.backup, offer)}"
          role="img"
          aria-label={words}
          data-tip={words}
          style.left="{@axis.percent(pin.backup.taken_on, 0.5).round_to(1)}%"
          style.--level="{pin.level}"
        ></span>
      }
    </div>
    <div class="ends">
      <span style.width="{start.round_to(1)}%">
        "Changed "
        <strong>{short_date(details.last_changed, today)}</strong>
      </span>
      <span style.width="{(100.0 - end).round_to(1)}%">
        "Noticed "
        <strong>{short_date(details.noticed, today)}</strong>
      </span>
    </div>
    <figcaption>
      <span><i class="pin candidate"></i>"Candidate"</span>
      <span><i class="pin unlikely"></i>"Unlikely"</span>
      <span><i class="pin good"></i>"Good"</span>
      <span><i class="pin turned-down"></i>"Turned down"</span>
      <span><i class="pin failed"></i>"Damaged or missing"</span>
      <span><i class="pin ruled-out"></i>"Ruled out"</span>
    </figcaption>
  </figure>
}

data Axis { first: Date, last: Date }

// Each day has an equal width, and `through_day` goes from 0 at its start to 1 at its end.
fn Axis.percent(self, day: Date, through_day: F64) -> F64 {
  day_count = F64(time.days_between(@first, @last) + 1)
  100.0 * (F64(time.days_between(@first, day)) + through_day) / day_count
}

data Pin { backup: ShownBackup, level: Int }

// Backups that were taken on one day are stacked, so that none hides another.
fn pins_for(backups: [ShownBackup]) -> List<Pin> {
  var pins = List<Pin>(), heights = Map<Date, Int>()
  for backup in backups {
    level = heights.get(backup.taken_on) else 0
    pins.push(Pin { backup, level })
    heights[backup.taken_on] = level + 1
  }

  pins
}

fn describe(backup: ShownBackup, tried: [ShownBackup], offer: Offer?) -> Text {
  name: Text = "{backup.label}, taken {locale.date(backup.taken_on)}"
  if is_turned_down(backup, offer) { return "{name}. Turned down" }
  if why_unlikely(backup, tried) is some(clue) { "{name}. Unlikely: {clue}" } else { name }
}

fn look_of(backup: ShownBackup, offer: Offer?) -> Literal {
  match backup.outcome {
    some(:good) => if is_turned_down(backup, offer) { "turned-down" } else { "good" }
    some(_) => "failed"
    none if backup.unlikely_by is not none => "unlikely"
    none => if backup.standing is :candidate { "candidate" } else { "ruled-out" }
  }
}
