// A message that has been copied, while the coordinator sends it.
import icons { Icon }
import locale
import time
import widgets/dialog
import widgets/relative_time { RelativeTime }
import ../../src/dispatch { Outlook, ShownCopy }
import ../../src/sending
import ./message_views { Gauge, MessageText }
import ./taken_copy { forget_copy, take_copy }

pub view CopiedCard(copied: ShownCopy, outlook: Outlook, is_coordinator: Bool) {
  <div class="dark stack handset copied">
    <div class="row"><h2>"Ready to send"</h2><span class="badge warning end">"Copied"</span></div>
    <MessageText shown={copied.message}/>
    <Gauge shown={copied.message}/>
    <p class="muted">
      "Copied by {copied.copied_by} " <RelativeTime at={copied.copied_at} is_past={true}/>
      ". This text is held until it's marked sent or discarded."
    </p>
    if outlook.draft.text != copied.message.text {
      <p class="alert warning">
        "The desk has changed since this was copied. Anything newer stays waiting, unless this copy is discarded before it's sent."
      </p>
    }
    if is_coordinator {
      <MarkSentButtons copied={copied} today={outlook.today}/>
      <div class="row">
        <button class="ghost" on.click={await take_copy(copied.id, copied.message.text)}>
          "Copy again"
        </button>
        <button class="ghost end" on.click={await discard(copied.id)}>"Discard copy"</button>
      </div>
    }
  </div>
}

view MarkSentButtons(copied: ShownCopy, today: time.Date) {
  live copied_on = time.date(copied.copied_at)

  if @copied_on == today {
    <button class="primary" on.click={await mark_sent(copied, none)}>
      <Icon name={icons.check}/>"Mark sent"
    </button>
  } else {
    <p>"A new day has begun since this was copied. When did it go, in UTC?"</p>
    <div class="row">
      for day in @copied_on.through(today) key day.day_number() {
        <button on.click={await mark_sent(copied, day)}>
          if day == today { "Sent today" } else { "Sent on {locale.date(day, :month_and_day)}" }
        </button>
      }
    </div>
  }
}

// A copy never changes, so its id is enough to say what the coordinator saw.
fn mark_sent(copied: ShownCopy, day: time.Date?) {
  date = locale.date(day else time.date(copied.copied_at), :month_and_day)
  detail = "“{copied.message.text}” will be the log's message for {date}. This can't be undone."
  if await dialog.confirm(
    "Has it gone to the boat?",
    detail: detail,
    accept: "Yes, it's sent",
    decline: "Not yet",
  ) {
    await Server.sending.mark_sent(copied.id, day)
  }
}

fn discard(id: Text) {
  detail = "Do this only if it hasn't gone to the boat. Its answers stay waiting."
  if await dialog.confirm(
    "Discard this copy?",
    detail: detail,
    accept: "Discard",
    is_destructive: true,
  ) {
    await Server.sending.discard(id)
    forget_copy(id)
  }
}
