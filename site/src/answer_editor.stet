// The form in which an answer is written or revised.
import calls { Edit, Seen }
import editing { Draft }
import form_state
import widgets/toasts
import ../../share/sms
import ../../share/wording { Typed }
import ../../src/answers
import ../../src/questions

// `rewordings` is the question's, and `prospects` says what would become of what has been typed.
pub view AnswerEditor(number: Int, rewordings: Int, saved: Typed, prospects: view(Typed)) {
  var draft = Draft.of(saved)
  var begun_on: Int? = none  // The question's rewordings when the typing began.
  live typed = Typed {
    full: @draft.full.text(),
    terse: @draft.terse.text(),
    last_day: @draft.last_day.value(),
  }

  // This is entered in a field, so that it comes back with the typing after a reload or Back.
  fn write_for(count: Int) { await form_state.enter("answer", "written_for", "{count}") }

  action begin() {
    skip if running

    await write_for(rewordings)
  }

  fn save(written_for: Int?, change: Edit<Typed>) {
    // After a refusal, the new words may have yet to reach the page.
    // allow(unchecked-edit): this is the count from before any refresh that came during the typing.
    seen = Seen.of(min(written_for else rewordings, rewordings))
    await Server.answers.save(number, seen, change) catch e {
      if e.code == "reworded" {
        latest = await Server.questions.one(number)
        await write_for(latest.rewordings)
      }

      fail e
    }

    @begun_on = none
    toasts.show("Answer saved", kind: :success)
  }

  <form
    id="answer"
    class="card"
    edits={edit @draft}
    key={number}
    on.input={if @begun_on is none { begin() }}
    on.submit={await save(form)}
  >
    <h2>"Answer"</h2>
    <input type="hidden" name="written_for" value={edit @begun_on}/>
    <WordingField
      label="Full answer"
      hint="Goes when there's room for it."
      text={edit @draft.full}
    />
    <WordingField label="Terse answer" hint="Just enough to act on." text={edit @draft.terse}/>
    <div class="wording">
      <label>"Last day" <input type="date" value={edit @draft.last_day}/></label>
      <small class="muted">"Optional. The last day, in UTC, on which this is worth sending."</small>
    </div>
    if not wording.is_ascii(wording.tidy(@typed.full + @typed.terse)) { <UnusualCharacters/> }
    <footer>prospects(@typed) <button class="primary">"Save answer"</button></footer>
  </form>
}

view WordingField(label: Str, hint: Str, edit text: Draft<Text>) {
  <div class="wording">
    <label>{label} <textarea value={edit @text} required></textarea></label>
    <small class="row muted">
      {hint}
      <span class="end count">
        {sms.length(wording.tidy(@text.text())).with_noun("character", "characters")}
      </span>
    </small>
  </div>
}

pub view UnusualCharacters() {
  <p class="alert warning">
    "This has an accent, a symbol or an emoji. Each counts as one character here, or € as two, but the boat's device may count it as more."
  </p>
}
