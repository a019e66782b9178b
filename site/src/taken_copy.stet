// The copy that this coordinator took away to send. Another may discard it while they're gone.
import storage
import widgets/toasts
import ../../src/sending

// This is kept on the device, since a phone may drop the page while its owner is in another app.
live taken_id = storage.slot<Text?>("taken_copy", none)

// It counts as taken even if the clipboard is refused, since the text can be selected by hand.
pub fn take_copy(id: Text, text: Text) {
  // A coordinator who isn't told that the clipboard was refused would paste an older message.
  claim before toasts.show(notice, _, _) {
    if last Clipboard.write(text) returned true {
      notice == "Copied. Send it, and then mark it sent."
    } else {
      notice.starts_with("It isn't on your clipboard")
    }
  }

  claim if succeeds {
    Clipboard.write.calls.size == 1 and toasts.show.calls.size == 1
  }

  claim before Clipboard.write(written) { written == text and toasts.show never called }

  @taken_id.set(id)
  if await Clipboard.write(text) {
    toasts.show("Copied. Send it, and then mark it sent.", kind: :success)
  } else {
    toasts.show(
      "It isn't on your clipboard. Press Copy again, or select the text.",
      kind: :warning,
      duration: 0s,
    )
  }
}

pub fn forget_copy(id: Text) {
  if @taken_id.value == id { @taken_id.set(none) }
}

// `holder` is whoever has made a copy since.
pub view DiscardWarning(holder: Text?) {
  if @taken_id.value is some(id) { <WarningIfDiscarded id={id} holder={holder}/> }
}

view WarningIfDiscarded(id: Text, holder: Text?) {
  live is_discarded = Server.sending.is_discarded(id)

  if @is_discarded == true {
    <div class="alert danger" role="alert">
      <p>
        "The message that you copied has since been discarded. If it went, "
        <a href="/log">"mark it sent in the log"</a>
        ", which keeps it until another message is marked sent. "
        "Check with {holder else "the other coordinators"} before you go on."
      </p>
      <button aria-label="Dismiss this warning" on.click={forget_copy(id)}>"Dismiss"</button>
    </div>
  }
}
