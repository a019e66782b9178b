// The small badges that say which question this is, and how it stands.
import locale
import time
import ../../share/last_day { is_out_of_date_on }
import ../../share/urgency { Urgency }
import ../../src/questions { Summary }

pub view LabelTag(label: Str) { <span class="label">{label}</span> }

pub view UrgencyBadge(urgency: Urgency) {
  <span class="badge urgency {urgency_tone(urgency)}">{urgency.title}</span>
}

table urgency_tone(urgency: Urgency) -> Literal {
  :critical => "danger"
  :urgent   => "warning"
  :routine  => "primary"
  :low      => ""
}

// What a screen says of a question. A Status has no title, since "waiting" may be out of date.
pub table Standing | title: Str        | tone: Literal {
  unanswered       | "Needs an answer" | "warning"
  waiting          | "Waiting to go"   | "primary"
  out_of_date      | "Out of date"     | "warning"
  sent             | "Sent"            | "success"
  set_aside        | "Set aside"       | ""
}

pub fn Standing.new(question: Summary, draft_day: time.Date) -> Standing {
  match question.status {
    :unanswered => :unanswered
    :waiting if is_out_of_date_on(draft_day, question.last_day) => :out_of_date
    :waiting => :waiting
    :sent => :sent
    :set_aside => :set_aside
  }
}

pub view StandingBadge(standing: Standing) {
  <span class="status {standing.tone}">{standing.title}</span>
}

pub view LastDayBadge(last_day: time.Date?) {
  if last_day is some(day) {
    <span class="badge last-day">"Last day {locale.date(day)}"</span>
  }
}

pub const recheck_title: Text = "Question changed since this answer"

pub view WordingBadge(is_full: Bool) {
  <span class="badge" class.success={is_full}>
    if is_full { "Full" } else { "Terse" }
  </span>
}
