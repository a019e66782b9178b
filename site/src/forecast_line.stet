// Tells an adviser, as they type, whether their answer would make the message.
import locale
import time
import ../../share/answer_form { Typed }
import ../../share/forecast { Fate, Forecast }
import ../../share/message { Entry }
import ../../share/wording { Wording }
import ../../src/answers { ShownRevision }
import ../../src/dispatch { Outlook }
import ../../src/questions { Summary }

// `history` has the question's revisions, newest first.
pub view ForecastLine(typed: Typed, question: Summary, history: [ShownRevision], outlook: Outlook) {
  live newest = history.first()?.wording
  live is_unchanged = typed.repeats(@newest)
  live has_new_day = typed.last_day != question.last_day

  // The wordings that the sailor has had for this question, or is about to.
  live sent = history
    .filter(it => it.sent_on is not none or is_copied(outlook, question.number, it.revision))
    .map(it => it.wording)

  if @is_unchanged and is_copied(outlook, question.number, question.revision) {
    <p class="forecast muted">
      "This is in the copied message. "
      if @has_new_day {
        "A new last day won't change that."
      } else {
        "A change would wait for the next."
      }
    </p>
  } else if @is_unchanged and history.first()?.sent_on is not none {
    <p class="forecast muted">
      "This has been sent. "
      if @has_new_day {
        "A new last day won't send it again."
      } else {
        "A change would wait as an update."
      }
    </p>
  } else if question.status is :set_aside {
    <p class="forecast muted">"This won't go while the question is set aside."</p>
  } else if entry_for(typed, @newest, question, @sent) is some(entry) {
    <FateLine entry={entry} outlook={outlook}/>
  }
}

// How an answer that would be waiting would fare in the next message.
view FateLine(entry: Entry, outlook: Outlook) {
  live expected = Forecast(entry, outlook.next_in_line, outlook.draft.allowance, outlook.next_day)

  <p class="forecast status {tone(@expected.fate)}">
    {sentence(@expected.fate, outlook.next_day)}
    if not @expected.displaced.is_empty() {
      " It would push out {@expected.displaced.size.with_noun("other answer", "other answers")}."
    }
  </p>
}

fn is_copied(outlook: Outlook, number: Int, revision: Int) -> Bool {
  outlook.copied is some(copied) and copied.message.part_for(number, revision) is not none
}

// This is none until the words could be saved.
fn entry_for(typed: Typed, saved: Wording?, question: Summary, sent: [Wording]) -> Entry? {
  proposed = typed.wording_over(saved) catch _ { return none }
  Entry {
    number: question.number,
    revision: question.revision + 1,
    heading: message.heading(question.label, proposed, sent),
    urgency: question.urgency,
    wording: proposed,
    last_day: typed.last_day,
  }
}

fn sentence(fate: Fate, next_day: time.Date) -> Text {
  match fate {
    :in_full => "There's room for the full answer."
    :terse => "There's room for the terse answer."
    :no_room => "There's no room in the next message."
    :too_long(excess) => "Too long for any message. Trim the terse answer by {excess}."
    :too_early =>
      "That last day is too early for the next message, on {locale.date(next_day, :month_and_day)}."
  }
}

table tone(fate: Fate) -> Literal {
  :in_full     => "success"
  :terse       => "primary"
  :no_room     => "warning"
  :too_long(_) => "danger"
  :too_early   => "danger"
}
