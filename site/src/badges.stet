// The small badges that say which question this is, and how it stands.
import locale
import time
import ../../share/urgency { Urgency }
import ./standing { Standing }

pub view LabelTag(label: Str) { <span class="label">{label}</span> }

pub view UrgencyBadge(urgency: Urgency) {
  <span class="badge urgency {urgency_tone(urgency)}">{urgency.title}</span>
}

table urgency_tone(urgency: Urgency) -> Literal {
  :critical => "danger"
  :urgent   => "warning"
  :routine  => "primary"
  :low      => ""
}

pub view StandingBadge(standing: Standing) {
  <span class="status {standing.tone}">{standing.title}</span>
}

pub view LastDayBadge(last_day: time.Date?) {
  if last_day is some(day) {
    <span class="badge last-day">"Last day {locale.date(day)}"</span>
  }
}

pub const recheck_title: Text = "Question changed since this answer"

pub view WordingBadge(is_full: Bool) {
  <span class="badge" class.success={is_full}>
    if is_full { "Full" } else { "Terse" }
  </span>
}
