// Where a coordinator names the passage and sets the allowance.
import editing { Draft }
import widgets/toasts
import ../../src/account
import ../../src/passage
import ./layout { Field, Shell }

view PassageScreen() at "/passage" in Shell {
  live details = await Server.passage.details()
  live is_coordinator = await Server.account.is_coordinator()
  var draft = Draft.of(@details)

  <title>"Passage"</title>
  <h1>"Passage"</h1>
  <form
    class="card form-card"
    edits={edit @draft}
    key={1}
    on.submit={
      await Server.passage.update(form)
      toasts.show("Passage saved", kind: :success)
    }
  >
    <Field label="Boat" value={edit @draft.boat}/>
    <Field label="Sailor" value={edit @draft.sailor}/>
    <Field label="Route" placeholder="Las Palmas to Antigua" value={edit @draft.route}/>
    <Field label="Allowance" inputmode="numeric" value={edit @draft.allowance} required/>
    <small class="muted hint">
      "The most characters that the boat can receive in one text, labels and separators included. If your service adds a signature, leave room for it."
    </small>
    if @is_coordinator {
      <footer><button class="primary">"Save"</button></footer>
    } else {
      <p class="alert">"Only a coordinator can change the passage."</p>
    }
  </form>
}
