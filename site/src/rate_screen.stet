// Where someone rates the log in front of them.
import calls
import icons { Icon }
import locale
import router
import widgets/dialog
import widgets/toasts
import ../../share/plot { Note }
import ../../share/stages { Stage, all_stages, stage_signs, stage_title }
import ../../src/field { FieldLog, Line }
import ./layout { Shell }
import ./map_layout { Pin }
import ./plot_map { PlotMap }
import ./stage_views { StageChip, StageDrawing }

view RateScreen(id: Int) at "/field/{id}" in Shell {
  live sheet = await Server.field.sheet()

  <main class="flow">
    <a class="back" href="/field"><Icon name={icons.arrow_left}/>"Back to the sheet"</a>
    if @sheet.logs.first_where(log => log.id == id) is some(log) {
      <title>"Rate {log.details.tag}"</title>
      <header>
        <hgroup>
          <h1>"Log {log.details.tag}"</h1>
          <p>{log.details.summary()}</p>
        </hgroup>
      </header>
      <RatingForm key={log.line.year} line={log.line}/>
      if log.details.east is not none {
        <details>
          <summary>"Show it on the map"</summary>
          <PlotMap pins={@sheet.logs.map(other => locating_pin(other, id))}/>
        </details>
      }
    } else {
      <p class="empty">"That log isn't in the survey. The plot leader may have retired it."</p>
    }
  </main>
}

fn locating_pin(log: FieldLog, wanted_id: Int) -> Pin {
  pin = Pin { id: log.id, details: log.details, link: "/field/{log.id}", status: "another log" }

  if log.id == wanted_id {
    Pin { ..pin, status: "this log", class: "highlighted", is_sought: true }
  } else {
    pin
  }
}

view RatingForm(line: Line) {
  live decision = calls.deciding_on(line)

  fn save(stage: Stage?, note: Note) {
    chosen = stage else fail calls.invalid("Choose the class that fits best.")
    await Server.field.rate(@decision.seen, chosen, note)
    toasts.show("Saved {line.tag} as class {chosen}.", kind: :success)
  }

  fn withdraw() {
    detail = "It will no longer count, though the plot leader can still see it."
    if await dialog.confirm(
      "Withdraw your rating of {line.tag}?",
      detail: detail,
      accept: "Withdraw",
    ) {
      await Server.field.withdraw(@decision.seen)
    }
  }

  if line.rating is some(rating) {
    day = locale.date(rating.date)
    <div class="stack saved">
      <div class="row">
        <StageChip stage={rating.stage}/>
        <p>"You rated this log {rating.stage} on {day}."</p>
      </div>
      <p>
        <strong>"Tapped the wrong class? "</strong>
        "Correct it below. The correction keeps this rating's date, {day}, and its place in that day."
      </p>
      <p>
        <strong>"Looked at the log again? "</strong>
        "Withdraw this rating and rate it afresh, which is dated today."
      </p>
      <p><strong>"Wrong log? "</strong>"Just withdraw it."</p>
      <div><button on.click={await withdraw()}>"Withdraw this rating"</button></div>
    </div>
  }

  // allow(unchecked-edit): The line that was seen is sent too, so a newer rating isn't undone.
  <form
    on.submit={
      await save(form)
      form.reset()
      router.return_to("/field")
    }
  >
    <fieldset>
      <legend>"Which class fits most of its length?"</legend>
      <div class="choices">
        for stage in all_stages {
          <StageChoice stage={stage} is_saved={line.rating?.stage == stage}/>
        }
      </div>
    </fieldset>
    <div>
      <label>
        "Note (optional)" <textarea name="note" value={line.rating?.note else ""}></textarea>
      </label>
    </div>
    <button class="primary save">
      if line.rating is none { "Save rating" } else { "Save correction" }
    </button>
  </form>
}

view StageChoice(stage: Stage, is_saved: Bool) {
  <label class="choice">
    <input
      type="radio"
      name="stage"
      value="{stage}"
      checked={is_saved}
      aria-label="{stage}, {stage_title(stage)}"
    />
    <StageDrawing stage={stage}/>
    <span>
      <strong><StageChip stage={stage}/>{stage_title(stage)}</strong>
      <small>{stage_signs(stage)}</small>
    </span>
  </label>
}
