// The form in which an answer is written or revised.
import calls { CallError, Edit, Seen }
import drafts
import editing { Draft }
import page
import widgets/toasts
import ../../share/answer_form { Basis, Typed }
import ../../share/sms
import ../../share/tidying { tidy }
import ../../src/answers
import ../../src/questions
import ./warnings { CharacterWarning }

const draft_name = "answer"

// `rewordings` is the question's, and `forecast` says what would become of what has been typed.
pub view AnswerEditor(number: Int, rewordings: Int, saved: Typed, forecast: view(Typed)) {
  var earlier: Typed? = none
  var openings = 0

  // A form only points out the changes that it sees arrive. So if typing comes back that was
  // written for an earlier answer, the form is opened again on that one. Once the typing is back in
  // it, it's given what's saved now, just as if its author had stayed.
  fn resume(written_for: Typed) {
    if written_for == (@earlier else saved) {
      @earlier = none
    } else {
      @earlier = written_for
      @openings += 1
    }
  }

  // The typing won't be back if it turns out to have been saved.
  task stop_waiting {
    run while @earlier is not none and not drafts.exists(draft_name)

    @earlier = none
  }

  <AnswerForm
    key={@openings}
    number={number}
    rewordings={rewordings}
    saved={@earlier else saved}
    forecast={forecast}
    on.typing={resume(value)}
  />
}

// `on.typing` is given the answer that the typing was written for, when it begins or comes back.
view AnswerForm(
  number: Int,
  rewordings: Int,
  saved: Typed,
  forecast: view(Typed),
  on.typing: Typed,
) {
  var draft = Draft.of(saved)
  var is_refused = false  // The server has just refused a save, for a colleague's change.
  live basis = @draft.basis.value()
  live typed = Typed {
    full: @draft.full.text(),
    terse: @draft.terse.text(),
    last_day: @draft.last_day.value(),
  }

  task report_typing {
    restart on @basis?.id

    if @basis is some(basis) { on.typing(basis.answer()) }
  }

  fn begin() {
    if @basis is none { @draft.basis.set(Basis(page.uuid(), rewordings, saved)) }
  }

  fn note_told() {
    if @basis is some(basis) { @draft.basis.set(Basis(basis.id, basis.rewordings, saved)) }
  }

  // This isn't done in `save`, which keeps the `saved` that it began with.
  task note_refusal {
    run while @is_refused

    note_told()
    @is_refused = false
  }

  // Reading the form has already stopped the press if the form knew of a colleague's change. But at
  // a reload it forgets one that has been typed over.
  fn save(written_for: Typed, change: Edit<Typed>) {
    if written_for != saved { fail overtaken(written_for, saved) }

    // After a refusal, the new words may have yet to reach the page.
    // allow(unchecked-edit): this is the count from before any refresh that came during the typing.
    seen = Seen.of(min(@basis?.rewordings else rewordings, rewordings))
    await Server.answers.save(number, seen, change) catch e {
      if e.code == "changed_elsewhere" { @is_refused = true }
      if e.code == "reworded" and @basis is not none {
        latest = await Server.questions.one(number)
        @draft.basis.rewordings.set(latest.rewordings)
      }

      fail e
    }

    toasts.show("Answer saved", kind: :success)
  }

  <form
    class="card"
    edits={edit @draft}
    key={number}
    on.input={begin()}
    on.submit={
      written_for = @basis?.answer() else saved

      // Unless a field doesn't fit, this press tells them of any change.
      if @draft.value() is not none { note_told() }
      await save(written_for, form)
    }
  >
    <h2>"Answer"</h2>
    <drafts.Autosave name={draft_name}/>
    <WordingField
      label="Full answer"
      hint="Goes when there's room for it."
      text={edit @draft.full}
    />
    <WordingField label="Terse answer" hint="Just enough to act on." text={edit @draft.terse}/>
    <div class="wording">
      <label>"Last day" <input type="date" value={edit @draft.last_day}/></label>
      <small class="muted">"Optional. The last day, in UTC, on which this is worth sending."</small>
    </div>
    <CharacterWarning text={tidy(@typed.full + @typed.terse)}/>
    <footer>forecast(@typed) <button class="primary">"Save answer"</button></footer>
  </form>
}

// This is in the form's own words.
fn overtaken(was: Typed, now: Typed) -> CallError {
  reason = "That wasn't saved, because this has changed since you opened it. Please check it and try again."
  var problems: List<CallError> = [calls.invalid(reason)]
  if now.full != was.full { problems.push(changed_to(now.full, "full")) }
  if now.terse != was.terse { problems.push(changed_to(now.terse, "terse")) }
  if now.last_day != was.last_day {
    problems.push(changed_to(now.last_day.map(day => "{day}") else "", "last_day"))
  }

  calls.invalid_fields(problems)
}

fn changed_to(text: Str, field: Literal) -> CallError {
  calls.invalid("This changed to “{text}” while you were editing.", field: field)
}

view WordingField(label: Str, hint: Str, edit text: Draft<Text>) {
  <div class="wording">
    <label>{label} <textarea value={edit @text} required></textarea></label>
    <small class="row muted">
      {hint}
      <span class="end count">
        {sms.length(tidy(@text.text())).with_noun("character", "characters")}
      </span>
    </small>
  </div>
}
