// The desk's view of the day's message, which is a draft, then a copy, and then sent.
import calls { Seen }
import icons { Icon }
import ../../share/message { Message }
import ../../src/dispatch { Outlook }
import ../../src/questions { Summary }
import ../../src/sending
import ./copied_card { CopiedCard }
import ./message_views { Gauge, MessageText }
import ./taken_copy { DiscardWarning, take_copy }
import ./warnings { MessageWarnings }

pub view MessagePanel(outlook: Outlook, listed: [Summary], is_coordinator: Bool) {
  // The server holds the text first, so a draft that it refuses never reaches the clipboard.
  action copy_draft(draft: Message) {
    skip if running

    // allow(unchecked-edit): the draft changes all day, and the copy can be read and discarded.
    id = await Server.sending.copy_draft(Seen.of(draft.outline()))
    await take_copy(id, draft.text)
  }

  <aside class="stack panel" aria-label="The message">
    if outlook.sent_today is some(sent) { <SentCard sent={sent}/> }
    if is_coordinator { <DiscardWarning holder={outlook.copied?.copied_by}/> }
    <MessageWarnings outlook={outlook} listed={listed}/>
    if outlook.copied is some(copied) {
      <CopiedCard
        copied={copied}
        outlook={outlook}
        is_coordinator={is_coordinator}
        key={copied.id}
      />
    } else {
      <DraftCard draft={outlook.draft} is_for_tomorrow={outlook.sent_today is not none}>
        if is_coordinator {
          <button
            class="primary"
            disabled={outlook.draft.parts.is_empty()}
            on.click={copy_draft(outlook.draft)}
          >
            <Icon name={icons.clipboard_copy}/>"Copy message"
          </button>
        }
      </DraftCard>
    }
  </aside>
}

view SentCard(sent: Message) {
  <div class="card stack sent">
    <div class="row"><h2>"Today's message"</h2><span class="badge success end">"Sent"</span></div>
    <MessageText shown={sent}/>
  </div>
}

view DraftCard(draft: Message, is_for_tomorrow: Bool, children: view()) {
  <div class="dark stack handset draft">
    <div class="row">
      <h2>
        if is_for_tomorrow { "Tomorrow's message" } else { "Today's message" }
      </h2>
      <span class="badge end">"Draft"</span>
    </div>
    if draft.parts.is_empty() {
      <p class="blank-message">"Nothing to send yet. Answers appear here as they're written."</p>
    } else {
      <MessageText shown={draft}/>
    }
    <Gauge shown={draft}/>
    if is_for_tomorrow {
      <small class="muted">"This can be copied after 00:00 UTC."</small>
    } else {
      children()
    }
  </div>
}
