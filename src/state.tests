// These tests break each rule in `State.rules` on purpose. The mutations never do, so nothing else
// would notice if a rule were weakened or removed.

fn question_by(user_id: Str, label: Label) -> Question {
  Question { label, text: "Why?", urgency: :low, entered_by: user_id, entered_at: Moment.epoch() }
}

fn sample_state() -> State {
  var sample = State {}
  sample.questions.insert(1, question_by("cora", "WX"))
  sample
}

// Cora is a coordinator, and anyone else is an adviser.
fn is_allowed(user_id: Str, make_edit: fn(edit State)) -> Bool {
  before = sample_state()
  role = if user_id == "cora" { Role.coordinator } else { Role.adviser }
  var after = copy before, tx = saved_state.fake_tx(user_id, Moment.epoch(), role.rank())
  make_edit(edit after)
  saved_state.run_rules(before, after, edit tx)
  tx.broken_rule is none
}

test "only a coordinator can set someone else's name" {
  expect is_allowed("ann", db => db.names.put("ann", "Ann"))
  expect is_allowed("cora", db => db.names.put("ann", "Ann"))
  expect not is_allowed("bo", db => db.names.put("ann", "Ann"))
}

test "only a coordinator can enter or change a question, and only in their own name" {
  expect is_allowed("cora", db => db.questions.put(2, question_by("cora", "RIG")))
  expect not is_allowed("cora", db => db.questions.put(2, question_by("ann", "RIG")))
  expect not is_allowed("ann", db => db.questions.put(2, question_by("ann", "RIG")))
  expect not is_allowed("ann", db => db.questions.put(1, question_by("cora", "RIG")))
}

test "only a coordinator can change the allowance" {
  expect is_allowed("cora", db => db.passage.allowance = 200)
  expect not is_allowed("ann", db => db.passage.allowance = 200)
}
