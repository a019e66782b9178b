// The answer form's fields, with the forecast for what's in them.
import editing { Draft }
import ../../share/answer_form { Typed }
import ../../share/sms
import ../../share/tidying { tidy }
import ./warnings { CharacterWarning }

pub view AnswerFields(edit draft: Draft<Typed>, forecast: view(Typed)) {
  live typed = Typed {
    full: @draft.full.text(),
    terse: @draft.terse.text(),
    last_day: @draft.last_day.value(),
  }

  <WordingField label="Full answer" hint="Goes when there's room for it." text={edit @draft.full}/>
  <WordingField label="Terse answer" hint="Just enough to act on." text={edit @draft.terse}/>
  <div class="wording">
    <label>"Last day" <input type="date" value={edit @draft.last_day}/></label>
    <small class="muted">"Optional. The last day, in UTC, on which this is worth sending."</small>
  </div>
  <CharacterWarning text={tidy(@typed.full + @typed.terse)}/>
  <footer>forecast(@typed) <button class="primary">"Save answer"</button></footer>
}

view WordingField(label: Str, hint: Str, edit text: Draft<Text>) {
  <div class="wording">
    <label>{label} <textarea value={edit @text} required></textarea></label>
    <small class="row muted">
      {hint}
      <span class="end count">
        {sms.length(tidy(@text.text())).with_noun("character", "characters")}
      </span>
    </small>
  </div>
}
