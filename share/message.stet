// What a message is made of, and how it's written out, as in "RIG: Reef | WX: Gale Tue | +1 more".
import time
import ./label { Label }
import ./last_day { is_out_of_date_on }
import ./sms
import ./urgency { Urgency }
import ./wording { Wording }

pub const separator = " | "
pub const separator_length = 4

pub type Allowance = Int where 20 <= it <= 2_000, "Choose from 20 to 2,000 characters."

// One revision of an answer that's waiting to go. `number` and `rewordings` are its question's.
pub data Entry {
  number: Int,
  revision: Int,
  heading: Text,
  urgency: Urgency,
  wording: Wording,
  rewordings: Int = 0,
  last_day: time.Date? = none,
}

pub fn Entry.key(self) -> (Int, Int) { (@number, @revision) }

// The entries that are still worth sending on that day.
pub fn in_date(entries: [Entry], day: time.Date) -> List<Entry> {
  entries.filter(entry => not is_out_of_date_on(day, entry.last_day))
}

// A part has no text of its own, only a choice of wording, so there's no way to cut one short.
pub data Part { entry: Entry, is_full: Bool }

// A saved message may have been packed when every character counted as one, so the type can only
// promise that much. `packing.compose` claims more of a new one.
pub data Message { text: Text, parts: List<Part>, allowance: Allowance }
  where text.char_count() <= allowance

pub fn Message.answers(self, number: Int) -> Bool {
  @parts.any(part => part.entry.number == number)
}

pub fn Message.part_for(self, number: Int, revision: Int) -> Part? {
  @parts.first_where(part => part.entry.key() == (number, revision))
}

// The labels, as they're written here, of the answers whose last day was before that day.
pub fn Message.out_of_date_labels(self, day: time.Date) -> List<Text> {
  @parts.filter(it => is_out_of_date_on(day, it.entry.last_day)).map(it => it.entry.label())
}

// What tells one draft from another. A Message also has both wordings of each answer, which can
// come to more than a request may hold.
pub data Outline { text: Text, revisions: List<(Int, Int)> }

pub fn Message.outline(self) -> Outline {
  claim result.text == @text
  claim result.revisions == @parts.map(part => (part.entry.number, part.entry.revision))

  Outline { text: @text, revisions: @parts.map(part => part.entry.key()) }
}

// The length of the shortest message that could carry this answer.
pub fn Entry.length_alone(self) -> Int {
  sms.length(@heading) + min(sms.length(@wording.terse), sms.length(@wording.full))
}

// What goes before an answer. UPD tells the sailor that it replaces one that they've had.
pub fn heading(label: Label, answer: Wording, already_sent: [Wording]) -> Text {
  is_update = already_sent.any(earlier => not answer.has_same_words(earlier))
  if is_update { "{label} UPD: " } else { "{label}: " }
}

// The label that this went under. A copy saves only the heading, and its question may have another
// label by now. A label has no colon or space, so it ends at the first of them.
fn Entry.label(self) -> Text { @heading.cut(':').0.cut(' ').0 }

pub fn Entry.is_under(self, label: Label) -> Bool {
  @heading == "{label}: " or @heading == "{label} UPD: "
}

pub fn Part.answer(self) -> Text {
  claim if @is_full { result == @entry.wording.full } else { result == @entry.wording.terse }

  if @is_full { @entry.wording.full } else { @entry.wording.terse }
}

// The room that a part takes up, with its heading and one separator.
pub fn Part.cost(self) -> Int {
  sms.length(@entry.heading) + sms.length(@answer()) + separator_length
}

pub fn text(parts: [Part]) -> Text {
  // The last part needs no separator.
  claim if not parts.is_empty() {
    sms.length(result) == parts.sum(part => part.cost()) - separator_length
  }

  // The text is each answer, whole and under its heading, and nothing else.
  claim if parts.is_empty() {
    result == ""
  } else {
    result.bytes + separator.bytes
      == parts.flat_map(part => part.entry.heading.bytes + part.answer().bytes + separator.bytes)
  }

  prove sms.length(separator) == separator_length

  var written = ""
  for at, part in parts {
    invariant if at == 0 {
      written == ""
    } else {
      sms.length(written) == parts[..at].sum(it => it.cost()) - separator_length
        and written.bytes + separator.bytes == parts[..at].flat_map(
          it => it.entry.heading.bytes + it.answer().bytes + separator.bytes
        )
    }

    if at > 0 { append(edit written, separator) }
    append(edit written, part.entry.heading)
    append(edit written, part.answer())
    prove sms.length(written) == parts[..at].sum(it => it.cost()) - separator_length + part.cost()
  }

  written
}

// What follows the last answer, to tell the sailor how many others are waiting.
pub fn ending(left_out: Int) -> Text {
  if left_out > 0 { "{separator}+{left_out} more" } else { "" }
}

pub fn append(edit written: Text, more: Str) {
  claim written.bytes == (old written).bytes + more.bytes
  claim sms.length(written) == sms.length(old written) + sms.length(more)

  proof utf8_chars_join(written, more)
  written.add(more)
}
