// One log's whole history, for the plot leader.
import fields
import icons { Icon }
import locale
import time
import extra/data_table
import ../../share/histories { Entry, History, Outcome }
import ../../share/stages { Stage, stage_title }
import ../../src/logs
import ./history_chart { HistoryChart }
import ./layout { Shell }
import ./log_forms { EditLogDialog }
import ./stage_views { StageChip }
import ./visit_button { VisitButton }
import ./wording

view LogScreen(id: Int) at "/logs/{id}" in Shell {
  live log = await Server.logs.one(id)

  <title>"Log {@log.details.tag}"</title>
  <main class="flow">
    <a class="back" href="/logs"><Icon name={icons.arrow_left}/>"All logs"</a>
    <LogHeader log={@log}/>
    if not @log.entries.is_empty() {
      <div class="card summary">
        <HistoryChart entries={@log.entries}/>
        <Figures entries={@log.entries}/>
      </div>
    }
    <RatingTable log={@log}/>
  </main>
}

view LogHeader(log: History) {
  var is_editing = false

  <header>
    <hgroup>
      <h1>
        "Log {log.details.tag} "
        if log.is_retired { <span class="badge">"Retired"</span> }
      </h1>
      <p>{log.details.summary()}</p>
    </hgroup>
    <div class="row">
      <button class="ghost" on.click={@is_editing = true}>"Edit"</button>
      <button class="ghost" on.click={await Server.logs.set_retired(log.id, not log.is_retired)}>
        if log.is_retired { "Bring back" } else { "Retire" }
      </button>
      if not log.is_retired { <VisitButton id={log.id} is_wanted={log.is_wanted}/> }
    </div>
  </header>
  if @is_editing {
    <EditLogDialog id={log.id} details={log.details} on.close={@is_editing = false}/>
  }
}

view Figures(entries: List<Entry>) {
  kept = entries.filter(entry => entry.doubt is none)
  stage = kept.last()?.judgment.stage else return

  <dl class="figures">
    <div><dt>"Latest kept class"</dt><dd>"{stage}, {stage_title(stage).lower_ascii()}"</dd></div>
    <div><dt>"Ratings kept"</dt><dd>"{kept.size}"</dd></div>
    <div><dt>"Set aside"</dt><dd>"{entries.size - kept.size}"</dd></div>
  </dl>
}

table tone_of(outcome: Outcome) -> Literal {
  :kept                 => "success"
  :set_aside            => "danger"
  :repeat or :withdrawn => "muted"
}

data RatingRow {
  id: Text,
  date: time.Date,
  stage: Stage,
  observer: Text,
  outcome: Outcome,
  remarks: List<Text>,
}

RatingRow is fields.Fields

fn RatingRow.new(entry: Entry, outcome: Outcome) -> RatingRow {
  judgment = entry.judgment
  RatingRow {
    id: entry.id,
    date: judgment.date,
    stage: judgment.stage,
    observer: judgment.observer,
    outcome,
    remarks: remarks_on(entry, outcome),
  }
}

fn remarks_on(entry: Entry, outcome: Outcome) -> List<Text> {
  var remarks = List<Text>()
  if entry.doubt is some(doubt) { remarks.push(wording.explain(entry.judgment, doubt)) }
  if entry.sheet_entered_on is some(day) {
    remarks.push("From a paper sheet that was entered on {locale.date(day)}.")
  }

  if entry.corrected_on is some(day) {
    remarks.push("Entered as a correction on {locale.date(day)}.")
  }

  if not entry.note.is_blank() { remarks.push("“{entry.note}”") }
  if entry.first_note is some(first) and not first.is_blank() {
    remarks.push("The note first said “{first}”")
  }

  match entry.origin {
    :blind => {}
    :sighted => remarks.push("Made by a plot leader, so not blind.")
    :imported => remarks.push("Imported.")
  }

  if outcome is :repeat {
    remarks.push("The same rating from the field counts in its place.")
  }

  if entry.verdict is some(verdict) { remarks.push(wording.verdict(verdict)) }
  remarks
}

// The newest is first within each group.
fn rows_of(log: History) -> List<RatingRow> {
  var rows = log.all_saved().map(saved => RatingRow(saved.entry, saved.outcome))
  rows.reverse()
  rows.sort_by(row => group_of(row.outcome))
  rows
}

table group_of(outcome: Outcome) -> Int {
  :kept or :set_aside => 1
  :repeat             => 2
  :withdrawn          => 3
}

view RatingTable(log: History) {
  live columns = [
    data_table.column("date", "Date"),
    data_table.column("stage", "Class", cell_class: "card-top"),
    data_table.column("observer", "Observer"),
    data_table.column("outcome", "Outcome", cell_class: "card-top"),
    data_table.column("notes", "Notes", cell_class: "wrap", has_data: false),
  ]
  live table = data_table.table(rows_of(log), row => row.id, @columns)

  <data_table.Table table={@table} label="Ratings" empty="Nobody has rated this log yet.">
    view cell(row, field) {
      match field {
        "date" => "{locale.date(row.date)}"
        "stage" => <StageChip stage={row.stage}/>
        "outcome" => <span class="badge {tone_of(row.outcome)}">{row.outcome.title}</span>
        "notes" => <span class="muted">{row.remarks.join(" ")}</span>
        else => "{@table.cell_text(row, field)}"
      }
    }
  </data_table.Table>
  if @table.page_count > 1 { <data_table.Footer table={@table}/> }
}
