// The desk's lists of open questions.
import widgets/relative_time { RelativeTime }
import ../../share/last_day { place_in_line }
import ../../src/dispatch { Outlook }
import ../../src/questions { Summary }
import ./badges {
  LabelTag, LastDayBadge, Standing, StandingBadge, UrgencyBadge, WordingBadge, recheck_title,
}
import ./message_panel { is_out_of_date, shown_message }

pub view Queue(listed: [Summary], outlook: Outlook) {
  live shown = shown_message(outlook)
  live in_order = listed.sorted_by(it => place_in_line(it.urgency, it.last_day, it.number))
  live unanswered = @in_order.filter(it => it.status is :unanswered)
  live answered = @in_order.filter(it => it.status is :waiting)
  live out_of_date = @in_order.filter(it => is_out_of_date(it, outlook))
  live in_date = @in_order.filter(it => not is_out_of_date(it, outlook))
  live included = @in_date.filter(it => @shown.part_for(it.number, it.revision) is not none)
  live left_out =
    @in_date.filter(it => it.status is :waiting and @shown.part_for(it.number, it.revision) is none)

  // These would otherwise be off the desk, where nobody would see that they need a recheck.
  live to_recheck = @in_order.filter(it => {
    it.needs_recheck
      and it.status is :sent | :set_aside
      and @shown.part_for(it.number, it.revision) is none
  })

  live set_aside = listed.count(it => it.status is :set_aside)

  <div class="stack queue">
    if @unanswered.is_empty() and @answered.is_empty() and @to_recheck.is_empty() {
      <p class="empty">
        "No open questions. When the sailor asks something, a coordinator enters it here."
      </p>
    }
    <Group id="unanswered" title="Needs an answer" members={@unanswered} outlook={outlook}/>
    <Group id="to-recheck" title="Needs another look" members={@to_recheck} outlook={outlook}/>
    <Group id="out-of-date" title="Out of date" members={@out_of_date} outlook={outlook}/>
    <Group
      id="included"
      title={if outlook.sent_today is none { "In the message" } else { "In tomorrow's message" }}
      members={@included}
      outlook={outlook}
    />
    <Group id="left-out" title="Still waiting" members={@left_out} outlook={outlook}/>
    if @set_aside > 0 {
      <a href="/questions?filter=status:set_aside">
        "{@set_aside.with_noun("question", "questions")} set aside"
      </a>
    }
  </div>
}

fn why_left_out(question: Summary, outlook: Outlook) -> Text {
  (number, draft) = (question.number, outlook.draft)
  if outlook.next_in_line.any(it => it.number == number and it.length_alone() > draft.allowance) {
    return "Too long"
  }

  if shown_message(outlook).answers(number) { return "Revised since the copy" }

  if draft.part_for(number, question.revision) is none { "No room" } else { "Missed the copy" }
}

view Group(id: HtmlName, title: Str, members: [Summary], outlook: Outlook) {
  if not members.is_empty() {
    <div id={id} class="stack group">
      <h2>{title} " " <span class="muted">"{members.size}"</span></h2>
      <ul class="stack">
        for question in members {
          <QuestionCard question={question} outlook={outlook}/>
        }
      </ul>
    </div>
  }
}

view QuestionCard(question: Summary, outlook: Outlook) {
  live part = shown_message(outlook).part_for(question.number, question.revision)

  <li class="card stack question edge-{question.urgency.name}">
    <div class="row">
      <LabelTag label={question.label}/>
      <UrgencyBadge urgency={question.urgency}/>
      <LastDayBadge last_day={question.last_day}/>
      <small class="muted wide-only"><RelativeTime at={question.entered_at} is_past={true}/></small>
      if question.note_count > 0 {
        <small class="muted note-count">{question.note_count.with_noun("note", "notes")}</small>
      }
      <span class="end standing">
        if is_out_of_date(question, outlook) {
          <span class="badge warning">
            if @part is none { "Too late" } else { "In the copy" }
          </span>
        } else if @part is some(part) {
          <WordingBadge is_full={part.is_full}/>
        } else if question.status is :unanswered {
          <span class="call-to-answer">"Answer →"</span>
        } else if question.status is :sent | :set_aside {
          <StandingBadge standing={Standing(question, outlook.draft_day)}/>
        } else {
          <span class="badge warning">{why_left_out(question, outlook)}</span>
        }
      </span>
    </div>
    <a href="/questions/{question.number}">{question.text}</a>
    if question.terse_answer is some(terse) { <p class="answer">{@part?.answer() else terse}</p> }
    if question.needs_recheck { <p><span class="badge warning">{recheck_title}</span></p> }
  </li>
}
