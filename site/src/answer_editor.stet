// The form in which an answer is written or revised.
import editing { Draft }
import widgets/toasts
import ../../share/sms
import ../../share/wording { Typed }
import ../../src/answers

// `prospects` says what would become of what has been typed.
pub view AnswerEditor(number: Int, saved: Typed, prospects: view(Typed)) {
  var draft = Draft.of(saved)
  live typed = Typed {
    full: @draft.full.text(),
    terse: @draft.terse.text(),
    last_day: @draft.last_day.value(),
  }

  <form
    class="card"
    edits={edit @draft}
    key={number}
    on.submit={
      await Server.answers.save(number, form)
      toasts.show("Answer saved", kind: :success)
    }
  >
    <h2>"Answer"</h2>
    <WordingField
      label="Full answer"
      hint="Goes when there's room for it."
      text={edit @draft.full}
    />
    <WordingField label="Terse answer" hint="Just enough to act on." text={edit @draft.terse}/>
    <div class="wording">
      <label>"Last day" <input type="date" value={edit @draft.last_day}/></label>
      <small class="muted">"Optional. The last day, in UTC, on which this is worth sending."</small>
    </div>
    if not wording.is_ascii(wording.tidy(@typed.full + @typed.terse)) { <UnusualCharacters/> }
    <footer>prospects(@typed) <button class="primary">"Save answer"</button></footer>
  </form>
}

view WordingField(label: Str, hint: Str, edit text: Draft<Text>) {
  <div class="wording">
    <label>{label} <textarea value={edit @text} required></textarea></label>
    <small class="row muted">
      {hint}
      <span class="end count">
        {sms.length(wording.tidy(@text.text())).with_noun("character", "characters")}
      </span>
    </small>
  </div>
}

pub view UnusualCharacters() {
  <p class="alert warning">
    "This has an accent, a symbol or an emoji. Each counts as one character here, or € as two, but the boat's device may count it as more."
  </p>
}
