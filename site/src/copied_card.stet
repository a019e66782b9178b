// A message that has been copied, while the coordinator sends it.
import widgets/dialog
import widgets/relative_time { RelativeTime }
import ../../src/dispatch { Outlook, ShownCopy }
import ../../src/sending
import ./mark_sent { MarkSentButtons }
import ./message_views { Gauge, MessageText }
import ./taken_copy { ClipboardWarning, forget_copy, take_copy }
import ./warnings { OutOfDateWarning }

pub view CopiedCard(copied: ShownCopy, outlook: Outlook, is_coordinator: Bool) {
  <div class="dark stack handset copied">
    <div class="row"><h2>"Ready to send"</h2><span class="badge warning end">"Copied"</span></div>
    <MessageText shown={copied.message}/>
    <Gauge shown={copied.message}/>
    <p class="muted">
      "Copied by {copied.copied_by} " <RelativeTime at={copied.copied_at} is_past={true}/>
      ". This text is held until it's marked sent or discarded."
    </p>
    <OutOfDateWarning labels={copied.message.out_of_date_labels(outlook.today)}/>
    if outlook.draft.text != copied.message.text {
      <p class="alert warning">
        "The desk has changed since this was copied. Anything newer stays waiting, unless this copy is discarded before it's sent."
      </p>
    }
    if is_coordinator {
      <ClipboardWarning id={copied.id}/>
      <MarkSentButtons
        id={copied.id}
        text={copied.message.text}
        copied_at={copied.copied_at}
        today={outlook.today}
      />
      <div class="row">
        <button class="ghost" on.click={await take_copy(copied.id, copied.message.text)}>
          "Copy again"
        </button>
        <button class="ghost end" on.click={await discard(copied.id)}>"Discard copy"</button>
      </div>
    }
  </div>
}

fn discard(id: Text) {
  detail = "Do this only if it hasn't gone to the boat. Its answers stay waiting."
  if await dialog.confirm(
    "Discard this copy?",
    detail: detail,
    accept: "Discard",
    is_destructive: true,
  ) {
    await Server.sending.discard(id)
    forget_copy(id)
  }
}
