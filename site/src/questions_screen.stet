// Every question of the passage, to search and sort.
import fields
import locale
import time
import extra/data_table { DataTable, FilterOption, Query, column }
import ../../share/urgency { Urgency }
import ../../src/dispatch
import ../../src/questions { Summary }
import ./badges { LabelTag, StandingBadge, UrgencyBadge }
import ./layout { MidnightWatch, Shell }
import ./standing { Standing }

data Row {
  number: Int,
  label: Text,
  text: Text,
  answer: Text,
  urgency: Urgency,
  status: Standing,
  entered_at: Moment,
}

Row is fields.Fields

fn Row.new(question: Summary, draft_day: time.Date) -> Row {
  Summary { number, label, text, urgency, entered_at, .. } = question
  status = Standing(question, draft_day)
  Row { number, label, text, answer: question.terse_answer else "", urgency, status, entered_at }
}

fn columns() -> List<data_table.Column> {
  urgencies = Urgency.all.map(it => FilterOption { value: it.name, label: it.title })
  statuses = Standing.all.map(it => FilterOption { value: it.name, label: it.title })
  [
    column("label", "Label"),
    column("text", "Question", sortable: false, cell_class: "wrap", also_shows: ["answer"]),
    column("urgency", "Urgency", options: urgencies),
    column("status", "Status", options: statuses),
    column("entered_at", "Entered", searchable: false),
  ]
}

view QuestionsScreen(
  edit search: Text = "",
  edit filter: Text = "",
  edit sort: Text = "",
  edit page: Int = 1,
  edit page_size: Int = 25,
) at "/questions" in Shell {
  live listed = await Server.questions.list()
  live draft_day = await Server.dispatch.day_of_draft()
  live query = Query {
    search: @search,
    filter: @filter,
    sort: @sort,
    page: @page,
    page_size: @page_size,
  }

  live table = data_table.table(
    @listed.map(it => Row(it, @draft_day)),
    row => "{row.number}",
    columns(),
    @query,
    default_sort: "-entered_at",
    on.query: (@search, @filter, @sort, @page, @page_size) = value.parts(),
  )

  <title>"Questions"</title>
  <MidnightWatch/>
  <header>
    <hgroup><h1>"Questions"</h1><p>"Everything that the sailor has asked."</p></hgroup>
  </header>
  <DataTable table={@table} label="Questions" empty="No questions yet.">
    view cell(row, field) { <Cell row={row} field={field}/> }
  </DataTable>
}

view Cell(row: Row, field: Str) {
  match field {
    "label" => <a class="row-link" href="/questions/{row.number}"><LabelTag label={row.label}/></a>
    "text" => <div class="asked">{row.text} <p class="answer">{row.answer}</p></div>
    "urgency" => <UrgencyBadge urgency={row.urgency}/>
    "status" => <StandingBadge standing={row.status}/>
    else => "{locale.moment_date(row.entered_at, :month_and_day)}"
  }
}
