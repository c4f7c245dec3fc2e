// How a day that's coming is put into words and color.
import locale
import time { Date }

pub const soon_days = 7

pub fn in_words(day: Date, today: Date) -> Text {
  days = time.days_between(today, day)
  match days {
    0 => "Today"
    1 => "Tomorrow"
    -1 => "Yesterday"
    else => if days > 0 {
      "In {days.with_commas()} days"
    } else {
      "{(-days).with_commas()} days ago"
    }
  }
}

pub fn tone(day: Date, today: Date) -> Literal {
  days = time.days_between(today, day)
  if days <= 2 { "danger" } else if days <= soon_days { "warning" } else { "calm" }
}

// Leaves out the year if it's this one.
pub fn short_date(day: Date, today: Date) -> Text {
  locale.date(day, if day.year == today.year { :month_and_day } else { :medium })
}

pub view Deadline(day: Date, today: Date) {
  <span class="two-lines">
    <strong class={tone(day, today)}>{in_words(day, today)}</strong>
    <small>{short_date(day, today)}</small>
  </span>
}

expect [-2, -1, 0, 1, 2].map(n => in_words(Date.from_day_number(n), Date.from_day_number(0)))
  == ["2 days ago", "Yesterday", "Today", "Tomorrow", "In 2 days"]

expect [-1, 2, 3, 7, 8].map(n => tone(Date.from_day_number(n), Date.from_day_number(0)))
  == ["danger", "danger", "warning", "warning", "calm"]
