// The small marks that say which question this is, and how it stands.
import ../../share/urgency { Urgency }

pub view LabelTag(label: Str) { <span class="label">{label}</span> }

pub view UrgencyBadge(urgency: Urgency) {
  <span class="badge urgency {urgency_tone(urgency)}">{urgency.title}</span>
}

table urgency_tone(urgency: Urgency) -> Literal {
  :critical => "danger"
  :urgent   => "warning"
  :routine  => "primary"
  :low      => ""
}
