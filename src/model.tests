// A slow, plain desk, written from SPEC.md, README.md and NOTES.md. It calls none of the server's
// code, and voyage.tests compares the two.
import time
import ../share/answer_form { Typed }
import ../share/urgency { Urgency }
import ./thread { Status }

// Few questions and wordings, so that steps often meet, and an answer often returns to an old one.
pub type Number = Int where 1 <= it <= 4

pub table Answer | terse: Str          | full: Str {
  short          | "Ok"                | "Ok"
  expandable     | "Reef"              | "Reef at once"
  reworded       | "Reef"              | "Reef 2 now"
  long           | "Steer 270° by Wed" | "Steer 270° until Wednesday night"
  bracketed      | "Wind ~35"          | "[~35kt]"
}

// Scenes begin on this day.
pub const first_day = time.Date.parse("2027-03-01")?.day_number() else 0

pub fn Answer.typed(self, last_day: Int?) -> Typed {
  date = last_day.map(day => time.Date.from_day_number(first_day + day))
  Typed { full: @full, terse: @terse, last_day: date }
}

pub table Until | days_ahead: Int? {
  no_day        | none
  yesterday     | -1
  today         | 0
  tomorrow      | 1
  day_after     | 2
}

pub fn Until.day(self, today: Int) -> Int? { @days_ahead.map(days => today + days) }

pub table Words | text: Str {
  original      | "Why?"
  corrected     | "Why not?"
}

pub type Name = wx | rig
pub type SmallAllowance = Int where 20 <= it <= 70
pub type CopiesAgo = Int where 0 <= it <= 2
pub type StatedDay = unstated | yesterday | today

pub type Step =
  | answer(Number, Answer)  // This leaves the last day as it is in the form.
  | answer_until(Number, Answer, Until)
  | set_last_day(Number, Until)
  | note(Number)
  | set_urgency(Number, Urgency)
  | relabel(Number, Name)
  | reword(Number, Words)
  | confirm(Number)
  | set_aside(Number, Bool)
  | send_again(Number)
  | set_allowance(SmallAllowance)
  | copy_draft
  | discard
  | mark_sent(StatedDay)
  | mark_earlier(CopiesAgo, StatedDay)  // That copy may be held, discarded, logged or long gone.

// `sent_on` has a day for each revision, and `had` has the answers that reached the sailor.
pub data Question {
  label: Text,
  urgency: Urgency,
  words: Words = :original,
  rewordings: Int = 0,
  needs_recheck: Bool = false,
  copies_before_rewording: Int = 0,
  is_set_aside: Bool = false,
  answer: Answer? = none,
  last_day: Int? = none,
  sent_on: List<Int?> = [],
  had: List<Answer> = [],
}

fn Question.status(self) -> Status {
  if @is_set_aside { return :set_aside }
  newest = @sent_on.last() else return :unanswered
  if newest is none { :waiting } else { :sent }
}

pub fn Question.ends_before(self, day: Int) -> Bool { @last_day is some(last) and last < day }

fn Question.revise(edit self, answer: Answer) {
  @answer = answer
  @sent_on.push(none)
}

pub data Line {
  number: Int,
  revision: Int,
  answer: Answer,
  label: Text,
  heading: Text,
  words: Text,
  last_day: Int?,
}

// `more` is the number in the ending, or 0 if there's none.
pub data Draft { lines: List<Line> = [], more: Int = 0 }

fn Draft.written(self) -> Text {
  var pieces = @lines.map(it => it.heading + it.words)
  if @more > 0 { pieces.push("+{@more} more") }
  pieces.join(" | ")
}

fn Draft.counted(self) -> Int {
  text = @written()
  text.char_count() + text.chars.list().count(it => `|[]{}~^\€`.contains("{it}"))
}

fn past_on(day: Int, lines: [Line]) -> List<Text> {
  lines.filter(it => it.last_day is some(last) and last < day).map(it => it.label)
}

fn Draft.as_read(self) -> (Text, List<(Int, Int)>) {
  (@written(), @lines.map(it => (it.number, it.revision)))
}

pub data Held { serial: Int, text: Text, length: Int, lines: List<Line>, day: Int }

// Days count from 0, and the log and the discarded copies have the newest first.
pub data Desk {
  questions: List<Question>,
  allowance: Int,
  today: Int = 0,
  copies: List<Held> = [],
  held: Held? = none,
  discarded: List<Held> = [],
  log: List<(Int, Held)> = [],
}

// All that the team can see of the message and what's waiting.
pub data Sight {
  draft: Text,
  held: Text?,
  discarded: List<Text>,
  out_of_date_in_held: List<Text>?,
  out_of_date_in_discarded: List<List<Text>>,
  sent_today: Text?,
  log: List<(Int, Text)>,
  reworded_in_log: List<List<Int>>,
  late_in_log: List<List<Text>>,
  statuses: List<Status>,
  rechecks: List<Bool>,
  last_days: List<Int?>,
  sent_on: List<List<Int?>>,
}

pub fn Desk.sight(self) -> Sight {
  log = @log.map(((day, sent)) => (day, sent.text))
  Sight {
    draft: @draft().written(),
    held: @held?.text,
    discarded: @discarded.map(it => it.text),
    out_of_date_in_held: @held.map(it => past_on(@today, it.lines)),
    out_of_date_in_discarded: @discarded.map(it => past_on(@today, it.lines)),
    sent_today: log.first_where(it => it.0 == @today)?.1,
    log,
    reworded_in_log: @log.map(((_, sent)) => {
      numbers = sent.lines.map(it => it.number)
      numbers.filter(number => sent.serial < @questions[number - 1].copies_before_rewording)
    }),
    late_in_log: @log.map(((day, sent)) => past_on(day, sent.lines)),
    statuses: @questions.map(it => it.status()),
    rechecks: @questions.map(it => it.needs_recheck),
    last_days: @questions.map(it => it.last_day),
    sent_on: @questions.map(it => it.sent_on),
  }
}

pub fn Desk.draft_day(self) -> Int {
  if @has_sent_on(@today) { @today + 1 } else { @today }
}

pub fn Desk.draft(self) -> Draft {
  // No step gives a later day than these, and an answer with an earlier one is out of date.
  days = [Until.today, :tomorrow, :day_after, :no_day].map(it => it.day(@draft_day()))
  urgencies = [Urgency.critical, :urgent, :routine, :low]
  var draft = Draft {}, left_out = 0
  for (urgency, last_day) in urgencies.flat_map(urgency => days.map(day => (urgency, day))) {
    for at, question in @questions {
      if question.urgency != urgency or question.last_day != last_day { continue }
      if question.status() != :waiting { continue }
      answer = question.answer else panic("it's waiting")
      update = if question.had.all(it => it == answer) { "" } else { " UPD" }
      (label, revision) = (question.label, question.sent_on.size)
      heading = "{label}{update}: "
      draft.lines.push(Line {
        number: at + 1,
        revision,
        answer,
        label,
        heading,
        words: answer.terse,
        last_day,
      })

      if draft.counted() > @allowance {
        _ = draft.lines.pop()
        left_out += 1
      }
    }
  }

  draft.more = left_out
  if draft.lines.is_empty() or draft.counted() > @allowance { draft.more = 0 }

  for at in 0..draft.lines.size {
    draft.lines[at].words = draft.lines[at].answer.full
    if draft.counted() > @allowance { draft.lines[at].words = draft.lines[at].answer.terse }
  }

  draft
}

// Takes a step for someone whose screen shows `seen`, and returns false if it's refused.
pub fn Desk.apply(edit self, step: Step, seen: Desk) -> Bool {
  match step {
    :answer(number, answer) =>
      return @save(number, seen, answer, seen.questions[number - 1].last_day)
    :answer_until(number, answer, until) =>
      return @save(number, seen, answer, until.day(seen.today))
    :set_last_day(number, until) => {
      answer = seen.questions[number - 1].answer else return false
      return @save(number, seen, answer, until.day(seen.today))
    }
    :note(_) => {}
    :set_urgency(number, urgency) => return @edit_question(number, seen, it => it.urgency = urgency)
    :relabel(number, name) =>
      return @edit_question(number, seen, it => it.label = name.name.upper_ascii())
    :reword(number, words) => return @edit_question(number, seen, it => it.words = words)
    :confirm(number) => {
      was = seen.questions[number - 1]
      edit question = @questions[number - 1]
      if question.rewordings != was.rewordings { return false }
      if question.sent_on.size != was.sent_on.size { return false }
      question.needs_recheck = false
    }
    :set_aside(number, is_set_aside) => @questions[number - 1].is_set_aside = is_set_aside
    :send_again(number) => {
      if @questions[number - 1].ends_before(@draft_day()) { return false }
      edit question = @questions[number - 1]
      if question.sent_on.size != seen.questions[number - 1].sent_on.size { return false }
      if question.sent_on.last() is not some(some(_)) { return false }
      question.revise(question.answer else panic("it was sent"))
    }
    :set_allowance(allowance) => {
      if @allowance != seen.allowance { return false }
      if @held is some(held) and held.length > allowance { return false }
      @allowance = allowance
    }
    :copy_draft => {
      draft = @draft()
      if @held is not none or @has_sent_on(@today) or draft.lines.is_empty() { return false }
      if draft.as_read() != seen.draft().as_read() { return false }
      (text, length) = (draft.written(), draft.counted())
      held = Held { serial: @copies.size, text, length, lines: draft.lines, day: @today }
      @copies.push(held)
      @held = held
    }
    :discard => {
      if @has_sent(seen.held) { return false }
      if @held == seen.held and @held.take() is some(held) { @discarded.insert(0, held) }
    }
    :mark_sent(stated) => return @mark_sent(seen.held, seen, stated)
    :mark_earlier(ago, stated) => return @mark_sent(seen.copies.reversed().get(ago), seen, stated)
  }

  true
}

fn Desk.has_sent_on(self, day: Int) -> Bool { @log.any(it => it.0 == day) }
fn Desk.has_sent(self, held: Held?) -> Bool { @log.any(it => it.1 == held) }

fn Desk.save(edit self, number: Int, seen: Desk, answer: Answer, last_day: Int?) -> Bool {
  if last_day is some(day) and day < @today { return false }
  was = seen.questions[number - 1]
  edit question = @questions[number - 1]
  if (question.answer, question.last_day) != (was.answer, was.last_day) { return false }
  if question.rewordings != was.rewordings { return false }
  question.last_day = last_day
  if question.answer != answer {
    question.revise(answer)
    question.needs_recheck = false
  }

  true
}

fn Desk.edit_question(edit self, number: Int, seen: Desk, change: fn(edit Question)) -> Bool {
  (was, now) = (seen.questions[number - 1], copy @questions[number - 1])
  if (now.label, now.urgency, now.words) != (was.label, was.urgency, was.words) { return false }
  var edited = copy now
  change(edit edited)
  label = copy edited.label
  if label != now.label {
    is_held = @held is some(held) and held.lines.any(it => it.number == number)
    if is_held or not now.had.is_empty() or @questions.any(it => it.label == label) { return false }
  }

  if edited.words != now.words {
    edited.rewordings += 1
    edited.needs_recheck = now.answer is not none
    edited.copies_before_rewording = @copies.size
  }

  @questions[number - 1] = edited
  true
}

fn Desk.mark_sent(edit self, chosen: Held?, seen: Desk, stated: StatedDay) -> Bool {
  held = chosen else return false
  day = match stated {
    :unstated => held.day
    :yesterday => seen.today - 1
    :today => seen.today
  }

  if @log.has((day, held)) { return true }
  if @held != held and (@held is not none or not @discarded.has(held)) { return false }
  if held.lines.any(it => it.label != @questions[it.number - 1].label) { return false }
  if day < held.day or @has_sent_on(day) { return false }
  if stated is :unstated and held.day != @today { return false }
  for line in held.lines {
    @questions[line.number - 1].sent_on[line.revision - 1] = day
    @questions[line.number - 1].had.push(line.answer)
  }

  @log.insert(0, (day, held))
  @held = none
  @discarded = []
  true
}
