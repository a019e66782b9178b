// The form in which an answer is written or revised.
import calls { Edit, Seen }
import drafts
import editing { Draft }
import widgets/toasts
import ../../share/sms
import ../../share/wording { Basis, Typed }
import ../../src/answers
import ../../src/questions

// `rewordings` is the question's, and `prospects` says what would become of what has been typed.
pub view AnswerEditor(number: Int, rewordings: Int, saved: Typed, prospects: view(Typed)) {
  var draft = Draft.of(saved)
  live basis = @draft.basis.value()
  live typed = Typed {
    full: @draft.full.text(),
    terse: @draft.terse.text(),
    last_day: @draft.last_day.value(),
  }

  fn save(change: Edit<Typed>) {
    // After a refusal, the new words may have yet to reach the page.
    // allow(unchecked-edit): this is the count from before any refresh that came during the typing.
    seen = Seen.of(min(@basis?.rewordings else rewordings, rewordings))
    await Server.answers.save(number, seen, change) catch e {
      if e.code == "reworded" and @basis is not none {
        latest = await Server.questions.one(number)
        @draft.basis.rewordings.set(latest.rewordings)
      }

      fail e
    }

    toasts.show("Answer saved", kind: :success)
  }

  <form
    class="card"
    edits={edit @draft}
    key={number}
    on.input={if @basis is none { @draft.basis.set(Basis { rewordings }) }}
    on.submit={await save(form)}
  >
    <h2>"Answer"</h2>
    <drafts.Autosave name="answer"/>
    <WordingField
      label="Full answer"
      hint="Goes when there's room for it."
      text={edit @draft.full}
    />
    <WordingField label="Terse answer" hint="Just enough to act on." text={edit @draft.terse}/>
    <div class="wording">
      <label>"Last day" <input type="date" value={edit @draft.last_day}/></label>
      <small class="muted">"Optional. The last day, in UTC, on which this is worth sending."</small>
    </div>
    if not wording.is_ascii(wording.tidy(@typed.full + @typed.terse)) { <UnusualCharacters/> }
    <footer>prospects(@typed) <button class="primary">"Save answer"</button></footer>
  </form>
}

view WordingField(label: Str, hint: Str, edit text: Draft<Text>) {
  <div class="wording">
    <label>{label} <textarea value={edit @text} required></textarea></label>
    <small class="row muted">
      {hint}
      <span class="end count">
        {sms.length(wording.tidy(@text.text())).with_noun("character", "characters")}
      </span>
    </small>
  </div>
}

pub view UnusualCharacters() {
  <p class="alert warning">
    "This has an accent, a symbol or an emoji. Each counts as one character here, or € as two, but the boat's device may count it as more."
  </p>
}
