// Draws a message, and how much of its allowance it takes.
import ../../share/message { Message, separator, separator_length }
import ../../share/sms

// Both the draft and the record show `text` itself, and never a rebuilding of it from its parts.
pub view MessageText(shown: Message) { <p class="message-text">{shown.text}</p> }

pub view Gauge(shown: Message) {
  live used = sms.length(shown.text)
  live ending_at = shown.parts.sum(part => part.cost())

  <div class="gauge-block">
    <svg
      class="gauge"
      viewBox="0 0 {shown.allowance} 1"
      preserveAspectRatio="none"
      aria-hidden="true"
    >
      for at, part in shown.parts key part.entry.number {
        <rect
          class="fill-{part.entry.urgency.name}"
          x={shown.parts[..at].sum(earlier => earlier.cost())}
          width={part.cost() - separator_length}
          height="1"
        />
      }
      if @used > @ending_at {
        <rect class="fill-ending" x={@ending_at} width={@used - @ending_at} height="1"/>
      }
    </svg>
    <small class="row tally">
      <span>"{@used} of {shown.allowance} characters"</span>
      // Only a message that was copied when every character counted as one can be over.
      if @used > shown.allowance {
        <span class="end warning">"{@used - shown.allowance} over"</span>
      } else {
        <span class="end muted">"{shown.allowance - @used} spare"</span>
      }
    </small>
  </div>
}
