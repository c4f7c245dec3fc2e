// A request's candidates, counted and drawn over the coming month. Each mark is the day that one is
// to be erased, and the bar ends with the last.
import time { Date }
import ./deadlines

const days_shown = 30

pub view Runway(erase_dates: List<Date>, today: Date) {
  <span class="runway">
    <span class="count">"{erase_dates.size}"</span>
    if erase_dates.max() is some(last) {
      <span
        class="month {deadlines.tone(last, today)}"
        aria-hidden="true"
        data-tip="The next {days_shown} days. Each mark is a candidate's erase date."
      >
        <span class="bar" style.width="{percent(last, today)}%"></span>
        for place in Set.of(erase_dates.map(day => percent(day, today))) {
          <span class="mark" style.left="{place}%"></span>
        }
      </span>
    }
  </span>
}

// A day that's outside the month is drawn at its nearer end.
fn percent(day: Date, today: Date) -> Int {
  time.days_between(today, day).clamp(0, days_shown) * 100 / days_shown
}
