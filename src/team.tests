// The people whom the scenes are about, and shortcuts for what they do.
import calls { Edit, Seen }
import time
import server/scenarios { TestClient }
import ../share/answer_form { Typed }
import ../share/label { Label }
import ../share/urgency { Urgency }
import ./answers
import ./dispatch { Outlook }
import ./passage { Details }
import ./people { invited }
import ./questions { Asked }
import ./sending
import ./thread { Status }

// Cora is a coordinator, and Ann is an adviser. A scene that needs anyone else invites them, and
// passes them to one of the shortcuts that end in `_as`.
pub data Team { cora: TestClient, ann: TestClient }

pub fn Team.new() -> Team {
  Team { cora: invited("cora", :coordinator).0, ann: invited("ann").0 }
}

// Enters a question, and returns its number.
pub fn Team.ask(self, label: Label, urgency: Urgency = :routine) -> Int {
  @cora.send(Server.questions.add("What about {label}?", urgency, label))
}

// Has Ann write an answer, or revise the one that's there.
pub fn Team.answer(self, number: Int, terse: Str, full: Str, until: time.Date? = none) {
  answer_as(@ann, number, terse, full, until: until)
}

pub fn answer_as(author: TestClient, number: Int, terse: Str, full: Str, until: time.Date? = none) {
  edit_answer(author, number, typed => typed = Typed { full, terse, last_day: until })
}

pub fn Team.set_last_day(self, number: Int, last_day: time.Date?) {
  set_last_day_as(@ann, number, last_day)
}

pub fn set_last_day_as(author: TestClient, number: Int, last_day: time.Date?) {
  edit_answer(author, number, typed => typed.last_day = last_day)
}

fn edit_answer(author: TestClient, number: Int, change: fn(edit Typed)) {
  question = author.send(Server.questions.one(number))
  history = author.send(Server.answers.history(number))
  was = Typed(history.first()?.wording, question.last_day)
  var typed = copy was
  change(edit typed)
  _ = author.send(Server.answers.save(number, Seen.of(question.rewordings), Edit.of(was, typed)))
}

// Scenes begin on March 1.
pub fn march(day: Int) -> time.Date { time.Date.of(2027, 3, day) else panic("it's not in March") }

fn Team.edit_question(self, number: Int, change: fn(edit Asked)) {
  current = @cora.send(Server.questions.one(number))
  was = Asked { label: current.label, text: current.text, urgency: current.urgency }
  var asked = copy was
  change(edit asked)
  _ = @cora.send(Server.questions.update(number, Edit.of(was, asked)))
}

pub fn Team.relabel(self, number: Int, label: Label) {
  @edit_question(number, asked => asked.label = label)
}

pub fn Team.set_urgency(self, number: Int, urgency: Urgency) {
  @edit_question(number, asked => asked.urgency = urgency)
}

pub fn Team.reword(self, number: Int, text: Text) {
  @edit_question(number, asked => asked.text = text)
}

pub fn Team.statuses(self) -> List<Status> {
  @ann.send(Server.questions.list()).map(it => it.status)
}

pub fn Team.set_allowance(self, allowance: Int) {
  current = @cora.send(Server.passage.details())
  _ = @cora.send(Server.passage.update(Edit.of(current, Details { ..current, allowance })))
}

pub fn Team.outlook(self) -> Outlook { @cora.send(Server.dispatch.outlook()) }

// Returns the copy's id.
pub fn Team.copy_draft(self) -> Text { copy_draft_as(@cora) }

pub fn copy_draft_as(coordinator: TestClient) -> Text {
  draft = coordinator.send(Server.dispatch.outlook()).draft
  coordinator.send(Server.sending.copy_draft(Seen.of(draft.outline())))
}

pub fn Team.held_id(self) -> Text { @outlook().copied?.id else panic("no copy is held") }

pub fn Team.send_message(self) { @cora.send(Server.sending.mark_sent(@copy_draft(), none)) }

// Of questions 1 to 4, CAT is left out, WX fits tersely, RIG fits in full and FUEL has no answer.
pub fn busy_day() -> Team {
  team = Team()
  team.set_allowance(44)
  team.answer(team.ask("CAT", :low), "Cat is well", "The cat is well")
  team.answer(team.ask("WX", :urgent), "Gale Tue", "Gale from the west on Tuesday")
  team.answer(team.ask("RIG", :critical), "Reef", "Reef at once")
  _ = team.ask("FUEL")
  team
}

pub const busy_day_text: Text = "RIG: Reef at once | WX: Gale Tue | +1 more"
