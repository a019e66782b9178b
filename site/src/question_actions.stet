// What a coordinator can do to a question.
import calls
import icons { Icon }
import ../../src/answers
import ../../src/questions { Summary }
import ./question_forms { EditQuestionDialog }

pub view QuestionActions(question: Summary) {
  live decision = calls.deciding_on(question.revision)
  var is_editing = false

  <div class="row end">
    <button class="ghost" on.click={@is_editing = true}>
      <Icon name={icons.pencil}/>"Edit question"
    </button>
    if question.status is :sent {
      <button
        class="ghost"
        on.click={await Server.answers.send_again(question.number, @decision.seen)}
      >
        <Icon name={icons.repeat}/>"Send again"
      </button>
    } else if question.status is :set_aside {
      <button on.click={await Server.questions.set_aside(question.number, false)}>
        <Icon name={icons.play}/>"Put back"
      </button>
    } else {
      <button class="ghost" on.click={await Server.questions.set_aside(question.number, true)}>
        <Icon name={icons.pause}/>"Set aside"
      </button>
    }
  </div>
  if @is_editing {
    <EditQuestionDialog question={question} on.close={@is_editing = false}/>
  }
}
