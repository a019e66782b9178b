// Marking a copy sent, whether it's held or has been discarded.
import icons { Icon }
import locale
import time
import widgets/dialog
import ../../src/sending

pub view MarkSentButtons(id: Text, text: Text, copied_at: Moment, today: time.Date) {
  live copied_on = time.date(copied_at)

  if @copied_on == today {
    <button class="primary" on.click={await mark_sent(id, text, @copied_on, none)}>
      <Icon name={icons.check}/>"Mark sent"
    </button>
  } else {
    <p>"A new day has begun since this was copied. When did it go, in UTC?"</p>
    <div class="row">
      for day in @copied_on.through(today) key day.day_number() {
        <button on.click={await mark_sent(id, text, @copied_on, day)}>
          if day == today { "Sent today" } else { "Sent on {locale.date(day, :month_and_day)}" }
        </button>
      }
    </div>
  }
}

// A copy never changes, so its id is enough to say what the coordinator saw.
fn mark_sent(id: Text, text: Text, copied_on: time.Date, day: time.Date?) {
  date = locale.date(day else copied_on, :month_and_day)
  detail = "“{text}” will be the log's message for {date}. This can't be undone."
  if await dialog.confirm(
    "Has it gone to the boat?",
    detail: detail,
    accept: "Yes, it's sent",
    decline: "Not yet",
  ) {
    await Server.sending.mark_sent(id, day)
  }
}
