// The dialogs in which a coordinator types a question. A plain Dialog would close at a stray click
// beside it, and lose what was typed.
import editing { Draft }
import widgets/dialog
import ../../share/urgency { Urgency }
import ../../src/questions { Asked, Summary }
import ./badges { UrgencyBadge }
import ./layout { Field }

pub view NewQuestionDialog(on.close) {
  <dialog.AlertDialog aria-label="A question from the boat" on.close={on.close()}>
    <form
      on.submit={
        // allow(unchecked-edit): this only adds a question, and its fields start out blank.
        _ = await Server.questions.add(form)
        form.reset()
        on.close()
      }
    >
      <h2>"A question from the boat"</h2>
      <div><label>"Question" <textarea name="text" required autofocus></textarea></label></div>
      <fieldset class="urgencies">
        <legend>"Urgency"</legend>
        for urgency in Urgency.all {
          <UrgencyChoice urgency={urgency}>
            <input type="radio" name="urgency" value={urgency.name} required/>
          </UrgencyChoice>
        }
      </fieldset>
      <Field label="Label" name="label" class="label-field" autocomplete="off"/>
      <small class="muted hint">
        "The sailor sees this before the answer. Use their own number, or a word such as RUDDER. Left blank, it's Q1, Q2 and so on."
      </small>
      <footer>
        <button type="button" on.click={on.close()}>"Cancel"</button>
        <button class="primary">"Add question"</button>
      </footer>
    </form>
  </dialog.AlertDialog>
}

pub view EditQuestionDialog(question: Summary, on.close) {
  var draft =
    Draft.of(Asked { label: question.label, text: question.text, urgency: question.urgency })

  <dialog.AlertDialog aria-label="Edit the question" on.close={on.close()}>
    <form
      edits={edit @draft}
      key={question.number}
      on.submit={
        await Server.questions.update(question.number, form)
        on.close()
      }
    >
      <h2>"Edit the question"</h2>
      <div><label>"Question" <textarea value={edit @draft.text} required></textarea></label></div>
      <fieldset class="urgencies">
        <legend>"Urgency"</legend>
        for urgency in Urgency.all {
          <UrgencyChoice urgency={urgency}>
            <input type="radio" value={urgency.name} checked={edit @draft.urgency}/>
          </UrgencyChoice>
        }
      </fieldset>
      <Field label="Label" value={edit @draft.label} class="label-field" required/>
      <footer>
        <button type="button" on.click={on.close()}>"Cancel"</button>
        <button class="primary">"Save question"</button>
      </footer>
    </form>
  </dialog.AlertDialog>
}

view UrgencyChoice(urgency: Urgency, children: view()) {
  <label>
    children() <UrgencyBadge urgency={urgency}/> <span class="muted">{urgency.meaning}</span>
  </label>
}
