// The warnings about what a message has, or lacks.
import locale
import ../../share/sms
import ../../src/dispatch { Outlook }
import ../../src/questions { Summary }
import ./badges { recheck_title }
import ./standing { newest_part, shown_message }

// These go above the desk's message.
pub view MessageWarnings(outlook: Outlook, listed: [Summary]) {
  live shown = shown_message(outlook)
  live critical = listed
    .filter(it => it.urgency is :critical and it.status is :unanswered | :waiting)
    .filter(it => newest_part(@shown, it) is none)
    .map(it => it.label)

  live on_last_day = listed
    .filter(it => it.status is :waiting and it.last_day == outlook.draft_day)
    .filter(it => newest_part(@shown, it) is none)
    .map(it => it.label)

  // While a copy is held, the draft counts too, since it would go if that were discarded.
  live to_recheck = listed
    .filter(
      it => it.needs_recheck and (@shown.answers(it.number) or outlook.draft.answers(it.number))
    )
    .map(it => it.label)

  <LabelWarning tone="danger" title="Critical, and not in this message" labels={@critical}/>
  <CharacterWarning text={@shown.text}/>
  <LabelWarning tone="warning" title="Last day, and not in this message" labels={@on_last_day}/>
  <LabelWarning tone="warning" title={recheck_title} labels={@to_recheck}/>
}

pub view OutOfDateWarning(labels: [Text]) {
  <LabelWarning tone="danger" title="Out of date in this copy" labels={labels}/>
}

view LabelWarning(tone: Literal, title: Str, labels: [Text]) {
  if not labels.is_empty() {
    <p class="alert {tone}">"{title}: {locale.list(labels)}."</p>
  }
}

pub view CharacterWarning(text: Str) {
  if not sms.is_ascii(text) {
    <p class="alert warning">
      "This has an accent, a symbol or an emoji. Each counts as one character here, or € as two, but the boat's device may count it as more."
    </p>
  }
}
