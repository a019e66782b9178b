// The dialogs in which a coordinator types a question.
import widgets/dialog
import ../../share/urgency { Urgency }
import ../../src/questions
import ./badges { UrgencyBadge }
import ./layout { Field }

pub view NewQuestionDialog(on.close) {
  <dialog.Dialog aria-label="A question from the boat" on.close={on.close()}>
    <form
      on.submit={
        // allow(unchecked-edit): this only adds a question, and its fields start out blank.
        _ = await Server.questions.add(form)
        form.reset()
        on.close()
      }
    >
      <h2>"A question from the boat"</h2>
      <div><label>"Question" <textarea name="text" required autofocus></textarea></label></div>
      <fieldset class="urgencies">
        <legend>"Urgency"</legend>
        for urgency in Urgency.all {
          <UrgencyChoice urgency={urgency}>
            <input type="radio" name="urgency" value={urgency.name} required/>
          </UrgencyChoice>
        }
      </fieldset>
      <Field label="Label" name="label" class="label-field" autocomplete="off"/>
      <small class="muted hint">
        "The sailor sees this before the answer. Use their own number, or a word such as RUDDER. Left blank, it's Q1, Q2 and so on."
      </small>
      <footer>
        <button type="button" on.click={on.close()}>"Cancel"</button>
        <button class="primary">"Add question"</button>
      </footer>
    </form>
  </dialog.Dialog>
}

view UrgencyChoice(urgency: Urgency, children: view()) {
  <label>
    children() <UrgencyBadge urgency={urgency}/> <span class="muted">{urgency.meaning}</span>
  </label>
}
