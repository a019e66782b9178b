// One question, where its answer is worked out.
import calls
import locale
import widgets/relative_time { RelativeTime }
import ../../share/answer_form { Typed }
import ../../src/account
import ../../src/answers { ShownRevision, Versions }
import ../../src/dispatch { Outlook }
import ../../src/notes
import ../../src/questions { Summary }
import ./answer_editor { AnswerEditor }
import ./badges { LabelTag, LastDayBadge, StandingBadge, UrgencyBadge, recheck_title }
import ./forecast_line { ForecastLine }
import ./layout { MidnightWatch, Shell }
import ./notes_panel { NotesPanel }
import ./question_actions { QuestionActions }
import ./standing { Standing }

view QuestionScreen(number: Int) at "/questions/{number}" in Shell {
  live question = await Server.questions.one(number)
  live history = await Server.answers.history(number)
  live discussion = await Server.notes.list(number)
  live is_coordinator = await Server.account.is_coordinator()
  live outlook = await Server.dispatch.outlook()
  live saved = Typed(@history.first()?.wording, @question.last_day)

  <title>"Question {@question.label}"</title>
  <MidnightWatch/>
  <QuestionHeader question={@question} outlook={@outlook} is_coordinator={@is_coordinator}/>
  <div class="workspace">
    <div class="stack">
      <RecheckNotice question={@question}/>
      <AnswerEditor number={number} rewordings={@question.rewordings} saved={@saved}>
        view forecast(typed) {
          <ForecastLine typed={typed} question={@question} history={@history} outlook={@outlook}/>
        }
      </AnswerEditor>
      if not @history.is_empty() {
        <h2>"Revisions"</h2>
        <ul class="list revisions">
          for revision in @history { <RevisionRow shown={revision}/> }
        </ul>
      }
    </div>
    <NotesPanel number={number} shown={@discussion}/>
  </div>
}

view QuestionHeader(question: Summary, outlook: Outlook, is_coordinator: Bool) {
  <div class="stack question-header">
    <div class="row">
      <LabelTag label={question.label}/>
      <UrgencyBadge urgency={question.urgency}/>
      <StandingBadge standing={Standing(question, outlook.draft_day)}/>
      <LastDayBadge last_day={question.last_day}/>
      if is_coordinator { <QuestionActions question={question}/> }
    </div>
    <h1>{question.text}</h1>
    <small class="muted">
      "Entered by {question.entered_by}, " <RelativeTime at={question.entered_at} is_past={true}/>
    </small>
  </div>
}

view RecheckNotice(question: Summary) {
  live decision =
    calls.deciding_on(Versions { rewordings: question.rewordings, revision: question.revision })

  if question.needs_recheck {
    <div class="alert warning recheck">
      <p>{recheck_title}</p>
      <button on.click={await Server.answers.confirm(question.number, @decision.seen)}>
        "Answer still stands"
      </button>
    </div>
  }
}

view RevisionRow(shown: ShownRevision) {
  <li>
    <div class="stack">
      <div class="row">
        <strong>"{shown.revision}. {shown.author}"</strong>
        <RelativeTime class="muted" at={shown.written_at} is_past={true}/>
        if shown.sent_on is some(day) {
          <span class="badge success end">"Sent {locale.date(day, :month_and_day)}"</span>
        }
      </div>
      <dl class="wordings">
        <dt>"Full"</dt><dd>{shown.wording.full}</dd>
        <dt>"Terse"</dt><dd>{shown.wording.terse}</dd>
      </dl>
    </div>
  </li>
}
