// The dialogs in which a plot leader adds a log and edits one.
import editing { Draft }
import widgets/dialog
import ../../share/plot { LogDetails }
import ../../src/logs
import ./layout { Field }

pub view NewLogDialog(on.close) {
  var draft = Draft<LogDetails>.blank()

  <dialog.Dialog aria-label="New log" on.close={on.close()}>
    <form
      edits={edit @draft}
      key={0}
      on.submit={
        _ = await Server.logs.add(form)
        on.close()
      }
    >
      <h2>"New log"</h2>
      <LogFields log={edit @draft}/>
      <footer>
        <button type="button" on.click={on.close()}>"Cancel"</button>
        <button class="primary">"Add"</button>
      </footer>
    </form>
  </dialog.Dialog>
}

pub view EditLogDialog(id: Int, details: LogDetails, on.close) {
  var draft = Draft.of(details)

  <dialog.Dialog aria-label="Edit this log" on.close={on.close()}>
    <form
      edits={edit @draft}
      key={id}
      on.submit={
        await Server.logs.update(id, form)
        on.close()
      }
    >
      <h2>"Edit this log"</h2>
      <LogFields log={edit @draft}/>
      <footer>
        <button type="button" on.click={on.close()}>"Cancel"</button>
        <button class="primary">"Save"</button>
      </footer>
    </form>
  </dialog.Dialog>
}

view LogFields(edit log: Draft<LogDetails>) {
  <div class="pair">
    <Field label="Tag" value={edit @log.tag} required autofocus autocomplete="off"/>
    <Field label="Section of the plot" value={edit @log.section}/>
  </div>
  <Field label="Tree species" value={edit @log.species}/>
  <div class="pair">
    <Field label="Meters east" value={edit @log.east}/>
    <Field label="Meters north" value={edit @log.north}/>
  </div>
  <div>
    <label>"How to find it" <textarea value={edit @log.directions}></textarea></label>
    <small class="muted">"Field workers read this, so don't say how rotten the log is."</small>
  </div>
}
