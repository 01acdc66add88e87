// Where someone types in a paper sheet.
import calls
import drafts
import editing { Draft }
import fields
import icons { Icon }
import locale
import router
import extra/data_table { Column }
import widgets/toasts
import ../../share/plot { LogDetails, tag_key }
import ../../src/field { FieldLog, OwnRating }
import ./layout { Shell }
import ./sections { SectionPicker, section_of }
import ./stage_views { StageChip }
import ./typed_sheet { TypedLine, TypedSheet }

view EnterScreen() at "/field/enter" in Shell {
  live sheet = await Server.field.sheet()
  live section = section_of(@sheet.logs)

  <title>"Enter a sheet"</title>
  <main class="flow">
    <a class="back" href="/field"><Icon name={icons.arrow_left}/>"Back to the sheet"</a>
    <header>
      <hgroup>
        <h1>"Enter a paper sheet"</h1>
        <p>"Enter only your own, one day at a time. Leave a log blank if you didn't visit it."</p>
      </hgroup>
      <SectionPicker logs={@sheet.logs}/>
    </header>
    <SheetForm
      key={@sheet.year}
      year={@sheet.year}
      section={@section.name else ""}
      logs={@section.logs_in}
      whole_plot={@sheet.logs}
    />
  </main>
}

// Each year has its own draft. Those of 2027, the first, were stored with no year in their name.
fn draft_name(year: Int) -> Text {
  if year == 2027 { "paper sheet" } else { "paper sheet {year}" }
}

view SheetForm(year: Int, section: Text, logs: List<FieldLog>, whole_plot: List<FieldLog>) {
  // This has only the lines that aren't blank, from every section.
  var draft = Draft<TypedSheet>.blank()
  var is_saving = false
  live typed = @draft.lines.filter_map(line => line.value())

  fn set_line(line: TypedLine) {
    at = @draft.lines.find_where(other => other.log_id.value() == line.log_id)
    match (at, line.is_blank()) {
      (some(i), true) => _ = @draft.lines.remove(i)
      (some(i), false) => @draft.lines[i].set(line)
      (none, false) => @draft.lines.push(Draft.of(line))
      (none, true) => {}
    }
  }

  fn save(sheet: TypedSheet) {
    day = sheet.day else fail calls.invalid("Enter the day of the visit.", field: "day")
    ratings = sheet.ratings()
    @is_saving = true
    await Server.field.enter_sheet(day, ratings) catch refusal {
      @is_saving = false
      fail refusal
    }

    @is_saving = false
    toasts.show(
      "Saved {ratings.size.with_noun("rating", "ratings")} for {locale.date(day)}.",
      kind: :success,
    )
  }

  <form
    edits={edit @draft}
    key={1}
    on.submit={
      await save(form)
      form.reset()
      router.push("/field/sheets")
    }
  >
    <div class="row toolbar">
      <div>
        <label>
          "Day of the visit"
          <input type="date" value={edit @draft.day} on.keydown.enter.prevent={focus_first(logs)}/>
        </label>
      </div>
      <span class="muted end">"{@typed.size.with_noun("log", "logs")} filled in"</span>
      <button id="save-sheet" class="primary">"Save sheet"</button>
    </div>
    <drafts.Autosave name={draft_name(year)}/>
  </form>

  // Inside the form, a row that left the screen after a refusal would be reported as lost typing.
  // The draft is what's stored.
  <div class="stack lines" inert={@is_saving} data-never-store="">
    <OvertakenLines typed={@typed} whole_plot={whole_plot} on.change={set_line(value)}/>
    <small class="muted">
      "Enter or ↓ goes to the next log, ↑ to the one before, Tab to the note and Escape to “Save sheet”."
    </small>
    <LineTable key={section} logs={logs} typed={@typed} on.change={set_line(value)}/>
  </div>
}

// Lists the lines whose logs have changed since they were typed. None is dropped unasked, so the
// sheet is refused until each has been dealt with.
view OvertakenLines(typed: List<TypedLine>, whole_plot: List<FieldLog>, on.change: TypedLine) {
  live by_id = Map.of(whole_plot, log => (log.id, log))

  for line in typed {
    log = @by_id.get(line.log_id)
    reason = what_changed(line, log) else continue
    note = if line.note.is_blank() { "" } else { " “{line.note}”" }
    <div class="alert warning row overtaken">
      <p>"You typed {line.class}{note} for {line.tag}, but {reason}."</p>
      if log is some(present) and present.line.rating is none {
        <button type="button" on.click={on.change(TypedLine { ..line, tag: present.details.tag })}>
          "Keep it for {present.details.tag}"
        </button>
      }
      <button type="button" on.click={on.change(TypedLine { ..line, class: "", note: "" })}>
        "Leave out {line.tag}"
      </button>
    </div>
  }
}

fn what_changed(line: TypedLine, present: FieldLog?) -> Text? {
  log = present else return "it has been retired"
  if log.line.rating is not none { return "you've since rated it" }
  if tag_key(log.details.tag) != tag_key(line.tag) { return "it's now tagged {log.details.tag}" }
  none
}

data LineRow { id: Int, details: LogDetails, rating: OwnRating? }

LineRow is fields.Fields

fn columns() -> List<Column> {
  [
    data_table.column("details.tag", "Log", sortable: false, width: 140, cell_class: "wrap"),
    data_table.column("class", "Class", width: 72, has_data: false),
    data_table.column("note", "Note (optional)", cell_class: "wrap", has_data: false),
  ]
}

view LineTable(logs: List<FieldLog>, typed: List<TypedLine>, on.change: TypedLine) {
  live rows = logs.map(log => LineRow { id: log.id, details: log.details, rating: log.line.rating })
  live table = data_table.table(@rows, row => "{row.id}", columns(), is_paged: false)
  live by_id = Map.of(typed, line => (line.log_id, line))

  <data_table.Table
    id="lines"
    table={@table}
    label="Logs"
    empty="There are no logs to rate yet."
    cards={false}
    style.max-height="65vh"
  >
    view cell(row, field) {
      line = @by_id.get(row.id) else TypedLine { log_id: row.id, tag: row.details.tag }
      match (field, row.rating) {
        ("details.tag", _) => {
          <span class="tag">{row.details.tag}</span>
          <small class="muted">" {row.details.species}"</small>
        }
        ("class", some(rating)) => <StageChip stage={rating.stage}/>
        ("note", some(rating)) => <span class="muted">
          "You rated it on {locale.date(rating.date)}."
        </span>
        ("class", none) => <input
          id="class-{row.id}"
          aria-label="Class of {row.details.tag}"
          aria-invalid={not line.is_blank() and line.stage() is none}
          inputmode="numeric"
          autocomplete="off"
          value={line.class}
          on.input={on.change(TypedLine { ..line, class: value })}
          on.keydown={move(logs, row.id, event)}
        />
        ("note", none) => <input
          aria-label="Note on {row.details.tag}"
          autocomplete="off"
          value={line.note}
          on.input={on.change(TypedLine { ..line, note: value })}
          on.keydown={move(logs, row.id, event)}
        />
        else => "{@table.cell_text(row, field)}"
      }
    }
  </data_table.Table>
}

// Enter never saves from the list, where it's also pressed to pass a blank.
fn move(logs: [FieldLog], log_id: Int, event: KeyEvent) {
  at = logs.find_where(log => log.id == log_id) else return
  match event.key {
    "Enter" | "ArrowDown" => focus_first(logs[at + 1..])
    "ArrowUp" => focus_first(logs[..at].reversed())
    "Escape" => Window.focus("save-sheet")
    else => return
  }

  event.prevent_default()
}

// Goes to the first of these logs that takes a class, whose row may not have been drawn yet.
fn focus_first(logs: [FieldLog]) {
  next = logs.first_where(log => log.line.rating is none) else return
  Window.reveal_row("lines", "{next.id}")
  Window.focus("class-{next.id}")
}
