// The copy that this coordinator took away to send. Another may discard it while they're gone.
import storage
import widgets/toasts
import ../../src/sending

// This is kept on the device, since a phone may drop the page while its owner is in another app.
live taken_id = storage.slot<Text?>("taken_copy", none)

// The copy whose text this browser last put on its clipboard.
live clipboard_id = storage.slot<Text?>("clipboard_copy", none)

const not_on_clipboard: Text = "It isn't on your clipboard. Press Copy again, or select the text."

// It counts as taken even if the clipboard is refused, since the text can be selected by hand.
pub fn take_copy(id: Text, text: Text) {
  // A coordinator who isn't told that the clipboard was refused would paste an older message.
  claim before toasts.show(notice, _, _) {
    if last Clipboard.write(text) returned true {
      notice == "Copied. Send it, and then mark it sent."
    } else {
      notice.starts_with("It isn't on your clipboard")
    }
  }

  claim if succeeds {
    Clipboard.write.calls.size == 1 and toasts.show.calls.size == 1
  }

  claim before Clipboard.write(written) { written == text and toasts.show never called }

  // The card stops warning only once the browser has taken this copy's text.
  claim before note_on_clipboard(noted) {
    noted is none or (noted == id and last Clipboard.write(text) returned true)
  }

  @taken_id.set(id)
  if await Clipboard.write(text) {
    note_on_clipboard(id)
    toasts.show("Copied. Send it, and then mark it sent.", kind: :success)
  } else {
    note_on_clipboard(none)
    toasts.show(not_on_clipboard, kind: :warning, duration: 0s)
  }
}

fn note_on_clipboard(id: Text?) { @clipboard_id.set(id) }

// A copy is held before it's on anyone's clipboard, and may never get there.
pub view ClipboardWarning(id: Text) {
  if @clipboard_id.value != id { <p class="alert warning">{not_on_clipboard}</p> }
}

pub fn forget_copy(id: Text) {
  if @taken_id.value == id { @taken_id.set(none) }
}

// `holder` is whoever has made a copy since.
pub view DiscardWarning(holder: Text?) {
  if @taken_id.value is some(id) { <WarningIfDiscarded id={id} holder={holder}/> }
}

view WarningIfDiscarded(id: Text, holder: Text?) {
  live is_discarded = Server.sending.is_discarded(id)

  if @is_discarded == true {
    <div class="alert danger" role="alert">
      <p>
        "The message that you copied has since been discarded. If it went, "
        <a href="/log">"mark it sent in the log"</a>
        ", which keeps it until another message is marked sent. "
        "Check with {holder else "the other coordinators"} before you go on."
      </p>
      <button aria-label="Dismiss this warning" on.click={forget_copy(id)}>"Dismiss"</button>
    </div>
  }
}
