// What's typed in the answer form, and the wording that saving it gives. The server saves with
// this, and the page uses it for the forecast.
import calls
import time
import ./sms
import ./tidying { tidy }
import ./wording { AnswerText, Wording }

// What's in the answer form. It's all blank for a question that has no answer yet.
//
// Devices keep unsaved typing under the names and the layout of this type and of Basis. Changing
// either would keep that from coming back. src/upgrade.tests opens some from an earlier page.
pub data Typed {
  full: Text = "",
  terse: Text = "",
  last_day: time.Date? = none,
  basis: Basis? = none,
}

// What some typing began on. No other typing has its `id`. Only site/src/answer_editor.stet makes
// or reads one, but a device keeps just the form's draft, and a save has to send all of that.
pub data Basis { id: Text, rewordings: Int, full: Text, terse: Text, last_day: time.Date? }

// The form as it opens on a saved answer.
pub fn Typed.new(saved: Wording?, last_day: time.Date?) -> Typed {
  Wording { full, terse } = saved else return Typed {}
  Typed { full, terse, last_day }
}

pub spec fn Typed.tidied(self) -> Typed {
  Typed { full: tidy(@full), terse: tidy(@terse), last_day: @last_day }
}

// Whether this has the saved answer's words, whatever its last day.
pub fn Typed.repeats(self, saved: Wording?) -> Bool {
  saved is some(kept) and kept.has_words(@full, @terse)
}

// Words that are left as they were aren't judged again, so an old answer can be given a last day.
pub fn Typed.wording_over(self, saved: Wording?) -> Wording {
  claim if @repeats(saved) {
    succeeds and result == saved
  } else if succeeds {
    result.full == tidy(@full)
      and result.terse == tidy(@terse)
      and not (saved is some(kept) and result.has_same_words(kept))
  }

  claim if succeeds and result != saved { sms.length(result.terse) <= sms.length(result.full) }

  if saved is some(kept) and @repeats(kept) { kept } else { @wording() }
}

// Tidies what was typed, or fails with what the adviser has to change.
pub fn Typed.wording(self) -> Wording {
  // An answer that's too long is refused, and never trimmed to fit.
  claim if succeeds { result.full == tidy(@full) and result.terse == tidy(@terse) }
  claim if succeeds { sms.length(result.terse) <= sms.length(result.full) }

  (full, terse) = (answer_text(@full, "full"), answer_text(@terse, "terse"))
  if sms.length(terse) > sms.length(full) {
    fail calls.invalid("The terse answer can't be longer than the full one.", field: "terse")
  }

  Wording { full, terse }
}

fn answer_text(typed: Str, field: Literal) -> AnswerText {
  text = tidy(typed)
  if text.is_blank() {
    fail calls.invalid("Write the {field} answer too.", field: field)
  }

  if text.has('|') {
    fail calls.invalid("Leave out |, which separates the answers in a message.", field: field)
  }

  AnswerText.of(text) else fail calls.invalid("Keep it to 2,000 characters.", field: field)
}
