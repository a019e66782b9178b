// The people whom the scenes are about, and shortcuts for what they do.
import server/scenarios { TestClient }
import ../share/urgency { Urgency }
import ./people { invited }
import ./questions
import ../share/label { Label }

// Cora is a coordinator, and Ann is an adviser.
pub data Team { cora: TestClient, ann: TestClient }

pub fn Team.new() -> Team {
  Team { cora: invited("cora", :coordinator).0, ann: invited("ann").0 }
}

// Enters a question, and returns its number.
pub fn Team.ask(self, label: Label, urgency: Urgency = :routine) -> Int {
  @cora.send(Server.questions.add("What about {label}?", urgency, label))
}
