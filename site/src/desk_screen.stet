// The first screen, which has the questions that are still open, and the message beside them.
import icons { Icon }
import ../../src/account
import ../../src/dispatch
import ../../src/passage
import ../../src/questions
import ./layout { MidnightWatch, Shell }
import ./message_panel { MessagePanel }
import ./question_forms { NewQuestionDialog }
import ./queue { Queue }

view DeskScreen() at "/" in Shell {
  live details = await Server.passage.details()
  live listed = await Server.questions.list()
  live outlook = await Server.dispatch.outlook()
  live is_coordinator = await Server.account.is_coordinator()
  var is_adding = false

  <title>"Desk"</title>
  <MidnightWatch/>
  <header>
    <PassageHeading details={@details}/>
    if @is_coordinator {
      <button on.click={@is_adding = true}><Icon name={icons.plus}/>"New question"</button>
    }
  </header>
  if @is_coordinator and @listed.is_empty() {
    <div class="alert">
      <p>
        "Before the first question, "
        <a href="/passage">"check the allowance"</a>
        " and "
        <a href="/people">"invite your advisers"</a> "."
      </p>
    </div>
  }
  if @is_adding { <NewQuestionDialog on.close={@is_adding = false}/> }
  <div class="workspace">
    <Queue listed={@listed} outlook={@outlook}/>
    <MessagePanel outlook={@outlook} listed={@listed} is_coordinator={@is_coordinator}/>
  </div>
}

view PassageHeading(details: passage.Details) {
  live captions = [details.sailor, details.route].filter(it => not it.is_blank())

  <hgroup>
    <h1>
      if details.boat.is_blank() { "The shore desk" } else { {details.boat} }
    </h1>
    <p>{@captions.join(" · ")}</p>
  </hgroup>
}
