// Tells an adviser, as they type, whether their answer would make the message.
import locale
import time
import ../../share/answer_form { Typed }
import ../../share/forecast { Fate, Forecast }
import ../../share/message { Entry }
import ../../share/wording { Wording }
import ../../src/dispatch { Outlook }
import ../../src/questions { Summary }

// `sent` has the wordings that the sailor has had for this question, or is about to.
pub view ForecastLine(
  typed: Typed,
  saved: Wording?,
  question: Summary,
  sent: [Wording],
  outlook: Outlook,
) {
  live expected = entry_for(typed, saved, question, sent)
    .map(entry => Forecast(entry, outlook.next_in_line, outlook.draft.allowance, outlook.next_day))

  if @expected is some(Forecast { fate, displaced }) {
    <p class="forecast status {tone(fate)}">
      {sentence(fate, outlook.next_day)}
      if not displaced.is_empty() {
        " It would push out {displaced.size.with_noun("other answer", "other answers")}."
      }
    </p>
  }
}

pub fn is_copied(outlook: Outlook, number: Int, revision: Int) -> Bool {
  outlook.copied is some(copied) and copied.message.part_for(number, revision) is not none
}

// This is none until the words could be saved.
fn entry_for(typed: Typed, saved: Wording?, question: Summary, sent: [Wording]) -> Entry? {
  proposed = typed.wording_over(saved) catch _ { return none }
  Entry {
    number: question.number,
    revision: question.revision + 1,
    heading: message.heading(question.label, proposed, sent),
    urgency: question.urgency,
    wording: proposed,
    last_day: typed.last_day,
  }
}

fn sentence(fate: Fate, next_day: time.Date) -> Text {
  match fate {
    :in_full => "There's room for the full answer."
    :terse => "There's room for the terse answer."
    :no_room => "There's no room in the next message."
    :too_long(excess) => "Too long for any message. Trim the terse answer by {excess}."
    :too_early =>
      "That last day is too early for the next message, on {locale.date(next_day, :month_and_day)}."
  }
}

table tone(fate: Fate) -> Literal {
  :in_full     => "success"
  :terse       => "primary"
  :no_room     => "warning"
  :too_long(_) => "danger"
  :too_early   => "danger"
}
