// The form in which an answer is written or revised, and what stops its save.
//
// Typing has a basis, which is the question's rewordings and its saved answer as they were when the
// typing began. If either has changed since, one save is stopped. The basis then catches up, so the
// next press saves. A colleague's change is stopped first, and a rewording after it.
//
// A rewording is always refused by the server. What stops a colleague's change depends on when that
// reached the page:
// 1. While the form was open. Stet's form stops the press by itself, and points the change out.
// 2. While the form was gone, as across a reload or a link. `return_to` turns that into case 1.
// 3. Before a reload, if its author then typed over it. Stet's form has forgotten that, so `save`
//    checks the basis too, and fails with `overtaken`.
// 4. After the press. The server refuses the save, and Stet's form points the change out. The task
//    `catch_up_after_refusal` keeps case 3 from stopping the next press as well.
import calls { CallError, Edit, Seen }
import drafts
import editing { Draft }
import page
import widgets/toasts
import ../../share/answer_form { Basis, Typed }
import ../../src/answers
import ../../src/questions
import ./answer_fields { AnswerFields }

const draft_name = "answer"

// `rewordings` is the question's, and `saved` is its answer as it's saved now.
pub view AnswerEditor(number: Int, rewordings: Int, saved: Typed, forecast: view(Typed)) {
  var returning_basis: Basis? = none  // The form has been reopened, and this typing isn't back yet.
  var openings = 0
  live followed = @returning_basis.map(answer_of) else saved

  // Case 2. A form only points out the changes that it sees arrive, so it's opened again on the
  // basis. Once the typing is back in it, it's given what's saved, as if its author had stayed.
  fn return_to(basis: Basis) {
    if answer_of(basis) == @followed {
      @returning_basis = none
    } else {
      @returning_basis = basis
      @openings += 1
    }
  }

  // The typing won't be back if it turns out to have been saved.
  task stop_waiting {
    run while @returning_basis is not none and not drafts.exists(draft_name)

    @returning_basis = none
  }

  <AnswerForm
    key={@openings}
    number={number}
    rewordings={rewordings}
    followed={@followed}
    forecast={forecast}
    on.typing={return_to(value)}
  />
}

// The form takes `followed` for the saved answer, which it is, except for a moment in case 2.
// `on.typing` is called when typing begins or comes back.
view AnswerForm(
  number: Int,
  rewordings: Int,
  followed: Typed,
  forecast: view(Typed),
  on.typing: Basis,
) {
  var draft = Draft.of(followed)
  var is_refused = false
  live basis = @draft.basis.value()

  task report_typing {
    restart on @basis?.id

    if @basis is some(basis) { on.typing(basis) }
  }

  fn begin() {
    if @basis is none {
      @draft.basis.set(basis_of(followed, rewordings, page.uuid()))
    }
  }

  // Its author has now been told of any colleague's change.
  fn catch_up() {
    if @basis is some(basis) {
      @draft.basis.set(basis_of(followed, basis.rewordings, basis.id))
    }
  }

  // Case 4. `save` can't do this, since it keeps the `followed` that it began with.
  task catch_up_after_refusal {
    run while @is_refused

    catch_up()
    @is_refused = false
  }

  // In cases 1 and 2, reading `change` from the form stops the press before this is called.
  fn save(basis_at_press: Basis?, change: Edit<Typed>) {
    if basis_at_press is some(basis) and answer_of(basis) != followed {
      fail overtaken(basis, followed)
    }

    // After a refusal, the new words may have yet to reach the page.
    // allow(unchecked-edit): this is the count from before any refresh that came during the typing.
    seen = Seen.of(min(@basis?.rewordings else rewordings, rewordings))
    await Server.answers.save(number, seen, change) catch e {
      if e.code == "changed_elsewhere" { @is_refused = true }
      if e.code == "reworded" and @basis is not none {
        latest = await Server.questions.one(number)
        @draft.basis.rewordings.set(latest.rewordings)
      }

      fail e
    }

    toasts.show("Answer saved", kind: :success)
  }

  <form
    class="card"
    edits={edit @draft}
    key={number}
    on.input={begin()}
    on.submit={
      basis_at_press = @basis

      // Unless a field doesn't fit, this press tells them of any change.
      if @draft.value() is not none { catch_up() }
      await save(basis_at_press, form)
    }
  >
    <h2>"Answer"</h2>
    <drafts.Autosave name={draft_name}/>
    <AnswerFields draft={edit @draft} forecast={forecast}/>
  </form>
}

fn basis_of(answer: Typed, rewordings: Int, id: Text) -> Basis {
  Basis { id, rewordings, full: answer.full, terse: answer.terse, last_day: answer.last_day }
}

fn answer_of(basis: Basis) -> Typed {
  Typed { full: basis.full, terse: basis.terse, last_day: basis.last_day }
}

// Case 3, in the words that Stet's form uses for case 1.
fn overtaken(basis: Basis, saved: Typed) -> CallError {
  reason = "That wasn't saved, because this has changed since you opened it. Please check it and try again."
  var problems: List<CallError> = [calls.invalid(reason)]
  if saved.full != basis.full { problems.push(changed_to(saved.full, "full")) }
  if saved.terse != basis.terse { problems.push(changed_to(saved.terse, "terse")) }
  if saved.last_day != basis.last_day {
    problems.push(changed_to(saved.last_day.map(day => "{day}") else "", "last_day"))
  }

  calls.invalid_fields(problems)
}

fn changed_to(text: Str, field: Literal) -> CallError {
  calls.invalid("This changed to “{text}” while you were editing.", field: field)
}
