// The desk's view of the day's message.
import locale
import ../../share/message { Message }
import ../../share/wording
import ../../src/dispatch { Outlook }
import ../../src/questions { Summary }
import ./answer_editor { UnusualCharacters }
import ./message_views { Gauge, MessageText }

pub view MessagePanel(outlook: Outlook, listed: [Summary]) {
  <aside class="stack panel" aria-label="The message">
    <DraftCard outlook={outlook}/>
    <Warnings shown={outlook.draft} listed={listed}/>
  </aside>
}

view DraftCard(outlook: Outlook) {
  <div class="dark stack handset draft">
    <div class="row"><h2>"Today's message"</h2><span class="badge end">"Draft"</span></div>
    if outlook.draft.parts.is_empty() {
      <p class="blank-message">"Nothing to send yet. Answers appear here as they're written."</p>
    } else {
      <MessageText shown={outlook.draft}/>
    }
    <Gauge shown={outlook.draft}/>
  </div>
}

view Warnings(shown: Message, listed: [Summary]) {
  live missing = listed.filter(it => {
    it.urgency is :critical
      and it.status is :unanswered | :waiting
      and shown.part_for(it.number, it.revision) is none
  })

  if not @missing.is_empty() {
    <p class="alert danger">
      "Critical, and not in this message: {locale.list(@missing.map(it => it.label))}."
    </p>
  }
  if not wording.is_ascii(shown.text) { <UnusualCharacters/> }
}
