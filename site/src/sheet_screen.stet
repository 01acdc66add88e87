// The field sheet, where someone finds the log in front of them.
import icons { Icon }
import router
import text_search
import widgets/tabs
import ../../share/plot { tag_key }
import ../../src/field { FieldLog }
import ./layout { Shell }
import ./map_layout { Pin }
import ./plot_map { PlotMap }
import ./sections { SectionPicker, section_of }
import ./stage_views { StageChip, stage_class }

table Pile | title: Str {
  to_rate  | "To rate"
  rated    | "Rated"
}

fn pile_of(log: FieldLog) -> Pile {
  if log.line.rating is none { :to_rate } else { :rated }
}

view SheetScreen() at "/field" in Shell {
  live sheet = await Server.field.sheet()
  live section = section_of(@sheet.logs)
  live rated = @sheet.logs.count(log => pile_of(log) is :rated)

  <title>"Field sheet"</title>
  <main class="flow">
    <header>
      <hgroup>
        <h1>"{@sheet.year} field sheet"</h1>
        <p>"You've rated {@rated} of {@sheet.logs.size.with_noun("log", "logs")}."</p>
      </hgroup>
      <SectionPicker logs={@sheet.logs}/>
    </header>
    <div class="row">
      <a class="button small" href="/field/print">"Print a sheet"</a>
      <a class="button small" href="/field/enter">"Enter a sheet"</a>
      <a class="button small" href="/field/sheets">"Your sheets"</a>
    </div>
    if @sheet.logs.is_empty() {
      <p class="empty">"There are no logs to rate yet. The plot leader adds them."</p>
    } else {
      <div class="halves">
        <LogFinder logs={@section.logs_in} whole_plot={@sheet.logs}/>
        <PlotMap pins={@section.logs_in.map(pin_for)}>
          <small class="muted">
            "Only your own ratings of this year are shown, so that you judge each log afresh."
          </small>
        </PlotMap>
      </div>
    }
  </main>
}

fn pin_for(log: FieldLog) -> Pin {
  pin = Pin { id: log.id, details: log.details, link: "/field/{log.id}", status: "to rate" }

  if log.is_wanted {
    return Pin { ..pin, mark: "!", status: "visit wanted", class: "highlighted" }
  }

  stage = log.line.rating?.stage else return pin
  Pin { ..pin, mark: "{stage}", status: "you rated it {stage}", class: stage_class(stage) }
}

view LogFinder(logs: List<FieldLog>, whole_plot: List<FieldLog>) {
  var search = ""
  var pile = Pile.to_rate
  live matches = logs.filter(log => is_match(log, @search))
  live shown = @matches.filter(log => pile_of(log) == @pile).sorted_by(log => not log.is_wanted)

  // The log in front of someone may be filed under another section.
  fn open_match() {
    exact = whole_plot.filter(log => tag_key(log.details.tag) == tag_key(@search))
    [log] = (if exact.is_empty() { @matches } else { exact }) else return
    router.push("/field/{log.id}")
  }

  <div class="stack">
    <input
      type="search"
      aria-label="Find a tag"
      placeholder="Type a tag, then press Enter"
      autocomplete="off"
      data-never-store=""
      value={edit @search}
      on.keydown.enter={open_match()}
    />
    <tabs.Tabs
      id="piles"
      aria-label="Logs"
      items={Pile.all}
      selected={@pile}
      on.select={@pile = value}
    >
      view label(tab) { "{tab.title} ({@matches.count(log => pile_of(log) == tab)})" }
    </tabs.Tabs>
    <tabs.Panel id="piles" class="stack">
      if @shown.any(log => log.is_wanted) {
        <p class="muted">"The plot leader would like the flagged logs visited first."</p>
      }
      if @shown.is_empty() { <p class="empty">"There are no logs in this list."</p> }
      <ul class="tiles">
        for log in @shown { <LogTile log={log}/> }
      </ul>
    </tabs.Panel>
  </div>
}

fn is_match(log: FieldLog, search: Str) -> Bool {
  tag_key(log.details.tag).contains(tag_key(search))
    or text_search.contains(log.details.species, search)
}

view LogTile(log: FieldLog) {
  <li>
    <a
      class="tile"
      class.wanted={log.is_wanted}
      href="/field/{log.id}"
      aria-label="Rate {log.details.tag}"
    >
      <span>
        <span class="tag">{log.details.tag}</span>
        <small class="muted">{log.details.species}</small>
      </span>
      if log.line.rating is some(rating) {
        <StageChip stage={rating.stage}/>
      } else {
        <Icon name={if log.is_wanted { icons.flag } else { icons.chevron_right }}/>
      }
    </a>
  </li>
}
