// Every message that has been sent, exactly as it went.
import locale
import ../../share/last_day { is_out_of_date_on }
import ../../share/message { Part }
import ../../src/account
import ../../src/logbook { Logged }
import ../../src/questions { Summary }
import ./badges { LabelTag, WordingBadge }
import ./discarded_copies { DiscardedCopies }
import ./layout { Shell }
import ./message_views { Gauge, MessageText }

view LogScreen() at "/log" in Shell {
  live days = await Server.logbook.list()
  live listed = await Server.questions.list()
  live is_coordinator = await Server.account.is_coordinator()

  <title>"Log"</title>
  <header>
    <hgroup><h1>"Log"</h1><p>"Every message, exactly as it went to the boat."</p></hgroup>
  </header>
  if @is_coordinator { <DiscardedCopies/> }
  if @days.is_empty() { <p class="empty">"Nothing has been sent yet."</p> }
  for logged in @days key logged.day.day_number() { <LoggedDay logged={logged} listed={@listed}/> }
}

view LoggedDay(logged: Logged, listed: [Summary]) {
  <section class="stack log-day">
    <hgroup>
      <h2>{locale.date(logged.day, :full)}</h2>
      <p>
        "Marked sent by {logged.marked_by}, {locale.date_time(logged.marked_at, zone: "UTC")} UTC"
      </p>
    </hgroup>
    <div class="columns logged">
      <div class="dark stack handset">
        <MessageText shown={logged.message}/>
        <Gauge shown={logged.message}/>
      </div>
      <ul class="list">
        for part in logged.message.parts key part.entry.number {
          question = listed.first_where(it => it.number == part.entry.number) else continue
          <PartRow
            part={part}
            question={question}
            is_reworded={logged.reworded.has(question.number)}
            went_late={is_out_of_date_on(logged.day, part.entry.last_day)}
          />
        }
      </ul>
    </div>
  </section>
}

view PartRow(part: Part, question: Summary, is_reworded: Bool, went_late: Bool) {
  <li>
    <div>
      <a href="/questions/{question.number}"><LabelTag label={question.label}/></a>
      <small>{question.text}</small>
      if is_reworded {
        <span class="badge warning">"Question changed since this was copied"</span>
      }
      if went_late { <span class="badge danger">"Went after its last day"</span> }
    </div>
    if question.revision > part.entry.revision {
      <span class="badge warning">"Has a newer revision"</span>
    }
    <WordingBadge is_full={part.is_full}/>
  </li>
}
