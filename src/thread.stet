// A question together with its answer, and where that stands.
import ../share/message { Entry }
import ./state { Question, Revision }

pub type Status = unanswered | waiting | sent | set_aside

// `revisions` has the oldest first, so revision 1 is at index 0.
pub data Thread { number: Int, question: Question, revisions: List<Revision> }

// This is worked out and never saved, so a new revision can't fail to put an answer back in line.
pub fn Thread.status(self) -> Status {
  claim (result == :waiting)
    == (not @question.is_set_aside and @revisions.last() is some(newest) and newest.sent_on is none)

  if @question.is_set_aside { return :set_aside }
  latest = @revisions.last() else return :unanswered
  if latest.sent_on is none { :waiting } else { :sent }
}

// What this question has for the next message, if anything.
pub fn Thread.waiting_entry(self) -> Entry? {
  claim (result is not none) == (@status() == :waiting)
  claim if result is some(entry) { @revisions.last()?.wording == entry.wording }

  if @status() != :waiting { return none }
  wording = (try @revisions.last()).wording
  already_sent = @revisions.filter(it => it.sent_on is not none).map(it => it.wording)
  Entry {
    number: @number,
    revision: @revisions.size,
    heading: message.heading(@question.label, wording, already_sent),
    urgency: @question.urgency,
    wording,
  }
}
