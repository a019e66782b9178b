// The people whom the scenes are about, and shortcuts for what they do.
import calls { Edit }
import server/scenarios { TestClient }
import ../share/label { Label }
import ../share/urgency { Urgency }
import ../share/wording { Typed }
import ./answers
import ./people { invited }
import ./questions
import ./thread { Status }

// Cora is a coordinator, and Ann is an adviser.
pub data Team { cora: TestClient, ann: TestClient }

pub fn Team.new() -> Team {
  Team { cora: invited("cora", :coordinator).0, ann: invited("ann").0 }
}

// Enters a question, and returns its number.
pub fn Team.ask(self, label: Label, urgency: Urgency = :routine) -> Int {
  @cora.send(Server.questions.add("What about {label}?", urgency, label))
}

// Has Ann write an answer, or revise the one that's there.
pub fn Team.answer(self, number: Int, terse: Str, full: Str) {
  history = @ann.send(Server.answers.history(number))
  current = history.first()?.wording.typed() else Typed {}
  _ = @ann.send(Server.answers.save(number, Edit.of(current, Typed { full, terse })))
}

pub fn Team.statuses(self) -> List<Status> {
  @ann.send(Server.questions.list()).map(it => it.status)
}
