// A question together with its answer, and where that stands.
import ./state { Question, Revision }

pub type Status = unanswered | waiting | sent

// `revisions` has the oldest first, so revision 1 is at index 0.
pub data Thread { number: Int, question: Question, revisions: List<Revision> }

// This is worked out and never saved, so a new revision can't fail to put an answer back in line.
pub fn Thread.status(self) -> Status {
  claim (result == :sent) == (@revisions.last() is some(newest) and newest.sent_on is not none)

  latest = @revisions.last() else return :unanswered
  if latest.sent_on is none { :waiting } else { :sent }
}
