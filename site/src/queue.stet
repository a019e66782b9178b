// The desk's lists of open questions. standing.stet says which list each is in.
import widgets/relative_time { RelativeTime }
import ../../share/last_day { place_in_line }
import ../../src/dispatch { Outlook }
import ../../src/questions { Summary }
import ./badges { LabelTag, LastDayBadge, StandingBadge, UrgencyBadge, WordingBadge, recheck_title }
import ./standing { Place }

data Card { question: Summary, place: Place }

pub view Queue(listed: [Summary], outlook: Outlook) {
  live cards = listed
    .sorted_by(it => place_in_line(it.urgency, it.last_day, it.number))
    .map(question => Card { question, place: Place(question, outlook) })

  live has_open_questions =
    @cards.any(it => it.question.status is :unanswered | :waiting or it.place is :to_recheck(_))
  live set_aside = listed.count(it => it.status is :set_aside)

  <div class="stack queue">
    if not @has_open_questions {
      <p class="empty">
        "No open questions. When the sailor asks something, a coordinator enters it here."
      </p>
    }
    <Group
      id="unanswered"
      title="Needs an answer"
      cards={@cards.filter(it => it.place is :unanswered)}
    />
    <Group
      id="to-recheck"
      title="Needs another look"
      cards={@cards.filter(it => it.place is :to_recheck(_))}
    />
    <Group
      id="out-of-date"
      title="Out of date"
      cards={@cards.filter(it => it.place is :out_of_date(_))}
    />
    <Group
      id="included"
      title={if outlook.sent_today is none { "In the message" } else { "In tomorrow's message" }}
      cards={@cards.filter(it => it.place is :included(_))}
    />
    <Group
      id="left-out"
      title="Still waiting"
      cards={@cards.filter(it => it.place is :left_out(_))}
    />
    if @set_aside > 0 {
      <a href="/questions?filter=status:set_aside">
        "{@set_aside.with_noun("question", "questions")} set aside"
      </a>
    }
  </div>
}

view Group(id: HtmlName, title: Str, cards: [Card]) {
  if not cards.is_empty() {
    <div id={id} class="stack group">
      <h2>{title} " " <span class="muted">"{cards.size}"</span></h2>
      <ul class="stack">
        for card in cards key card.question.number {
          <QuestionCard question={card.question} place={card.place}/>
        }
      </ul>
    </div>
  }
}

view QuestionCard(question: Summary, place: Place) {
  <li class="card stack question edge-{question.urgency.name}">
    <div class="row">
      <LabelTag label={question.label}/>
      <UrgencyBadge urgency={question.urgency}/>
      <LastDayBadge last_day={question.last_day}/>
      <small class="muted wide-only"><RelativeTime at={question.entered_at} is_past={true}/></small>
      if question.note_count > 0 {
        <small class="muted note-count">{question.note_count.with_noun("note", "notes")}</small>
      }
      <span class="end standing">
        match place {
          :unanswered => <span class="call-to-answer">"Answer →"</span>
          :to_recheck(standing) => <StandingBadge standing={standing}/>
          :out_of_date(none) => <span class="badge warning">"Too late"</span>
          :out_of_date(some(_)) => <span class="badge warning">"In the copy"</span>
          :included(part) => <WordingBadge is_full={part.is_full}/>
          :left_out(reason) => <span class="badge warning">{reason.title}</span>
          :off_the_desk => {}
        }
      </span>
    </div>
    <a href="/questions/{question.number}">{question.text}</a>
    if question.terse_answer is some(terse) {
      <p class="answer">{place.part()?.answer() else terse}</p>
    }
    if question.needs_recheck { <p><span class="badge warning">{recheck_title}</span></p> }
  </li>
}
