// Where a question stands, and where that puts it on the desk.
import time
import ../../share/last_day { is_out_of_date_on }
import ../../share/message { Message, Part }
import ../../src/dispatch { Outlook }
import ../../src/questions { Summary }

// What a screen says of a question. A Status has no title, since "waiting" may be out of date.
pub table Standing | title: Str        | tone: Literal {
  unanswered       | "Needs an answer" | "warning"
  waiting          | "Waiting to go"   | "primary"
  out_of_date      | "Out of date"     | "warning"
  sent             | "Sent"            | "success"
  set_aside        | "Set aside"       | ""
}

pub fn Standing.new(question: Summary, draft_day: time.Date) -> Standing {
  match question.status {
    :unanswered => :unanswered
    :waiting if is_out_of_date_on(draft_day, question.last_day) => :out_of_date
    :waiting => :waiting
    :sent => :sent
    :set_aside => :set_aside
  }
}

// The message that the desk shows. A held copy takes the draft's place.
pub fn shown_message(outlook: Outlook) -> Message { outlook.copied?.message else outlook.draft }

// This is none unless the message has the question's answer, in its newest revision.
pub fn newest_part(carrier: Message, question: Summary) -> Part? {
  carrier.part_for(question.number, question.revision)
}

// The one list on the desk that a question is in, with what its card has to say.
pub type Place =
  | unanswered
  | to_recheck(Standing)
  | out_of_date(Part?)  // It has a part if it's in the held copy all the same.
  | included(Part)
  | left_out(Reason)
  | off_the_desk

pub fn Place.new(question: Summary, outlook: Outlook) -> Place {
  standing = Standing(question, outlook.draft_day)
  match (standing, newest_part(shown_message(outlook), question)) {
    (:out_of_date, part) => :out_of_date(part)
    (_, some(part)) => :included(part)  // It may have been set aside since it was copied.
    (:unanswered, none) => :unanswered
    (:waiting, none) => :left_out(Reason(question, outlook))

    // Off the desk, nobody would see that it needs a recheck.
    (:sent | :set_aside, none) if question.needs_recheck => :to_recheck(standing)
    (:sent | :set_aside, none) => :off_the_desk
  }
}

pub fn Place.part(self) -> Part? {
  match self {
    :included(part) | :out_of_date(some(part)) => part
    else => none
  }
}

// Why a waiting answer isn't in the message that's shown.
pub table Reason     | title: Str {
  too_long           | "Too long"
  revised_since_copy | "Revised since the copy"
  no_room            | "No room"
  missed_the_copy    | "Missed the copy"
}

fn Reason.new(question: Summary, outlook: Outlook) -> Reason {
  (number, draft) = (question.number, outlook.draft)
  if outlook.next_in_line.any(it => it.number == number and it.length_alone() > draft.allowance) {
    return :too_long
  }

  if shown_message(outlook).answers(number) { return :revised_since_copy }
  if newest_part(draft, question) is none { :no_room } else { :missed_the_copy }
}
