// The first screen, which has the questions that are still open.
import icons { Icon }
import ../../src/account
import ../../src/passage
import ../../src/questions
import ./badges { LabelTag, UrgencyBadge }
import ./layout { Shell }
import ./question_forms { NewQuestionDialog }

view DeskScreen() at "/" in Shell {
  live details = await Server.passage.details()
  live listed = await Server.questions.list()
  live is_coordinator = await Server.account.is_coordinator()
  var is_adding = false

  <title>"Desk"</title>
  <header>
    <PassageHeading details={@details}/>
    if @is_coordinator {
      <button on.click={@is_adding = true}><Icon name={icons.plus}/>"New question"</button>
    }
  </header>
  if @is_adding { <NewQuestionDialog on.close={@is_adding = false}/> }
  <ul class="list">
    for question in @listed {
      <li class="question">
        <LabelTag label={question.label}/>
        <a href="/questions/{question.number}">{question.text}</a>
        <UrgencyBadge urgency={question.urgency}/>
      </li>
    }
  </ul>
}

view PassageHeading(details: passage.Details) {
  live captions = [details.sailor, details.route].filter(it => not it.is_blank())

  <hgroup>
    <h1>
      if details.boat.is_blank() { "The shore desk" } else { {details.boat} }
    </h1>
    <p>{@captions.join(" · ")}</p>
  </hgroup>
}
