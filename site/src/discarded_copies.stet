// The log's list of copies that were discarded, one of which may have gone all the same.
import locale
import time
import ../../src/logbook { DiscardedCopy }
import ./layout { MidnightWatch }
import ./mark_sent { MarkSentButtons }
import ./warnings { OutOfDateWarning }

pub view DiscardedCopies() {
  live kept = Server.logbook.discarded()

  if @kept is some(kept) and not kept.copies.is_empty() {
    <MidnightWatch/>
    <section class="stack">
      <hgroup>
        <h2>"Discarded copies"</h2>
        <p>
          "If one of these went to the boat, mark it sent. They're kept until a message is next marked sent."
        </p>
      </hgroup>
      for copied in kept.copies { <DiscardedCard copied={copied} today={kept.today}/> }
    </section>
  }
}

view DiscardedCard(copied: DiscardedCopy, today: time.Date) {
  <article class="card stack form-card discarded">
    <p class="message-text">{copied.text}</p>
    <p class="muted">
      "Copied by {copied.copied_by}, {locale.date_time(copied.copied_at, zone: "UTC")} UTC"
    </p>
    <OutOfDateWarning labels={copied.out_of_date_labels}/>
    <MarkSentButtons id={copied.id} text={copied.text} copied_at={copied.copied_at} today={today}/>
  </article>
}
