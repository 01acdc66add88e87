// Two drawings of a log's history. In both, a rating that's set aside is a dashed ring.
import locale
import ../../share/histories { Entry }
import ../../share/stages { Stage, all_stages, last_stage, stage_title }
import ../../src/logs { Mark }
import ./stage_views { stage_class }

const width = 640
const label_width = 92
const row_height = 34
const axis_y = row_height * last_stage
const dot_spacing = 25

// Each year has a column, in which its ratings are side by side in their order.
data Columns { first_year: Int, count: Int }

fn columns_for(entries: [Entry]) -> Columns? {
  first_year = year_of(try entries.first())
  Columns { first_year, count: year_of(try entries.last()) - first_year + 1 }
}

fn year_of(entry: Entry) -> Int { entry.judgment.date.year }

fn Columns.left(self, year: Int) -> Int {
  label_width + (year - @first_year) * (width - label_width) / @count
}

fn Columns.middle(self, year: Int) -> Int { (@left(year) + @left(year + 1)) / 2 }

fn y_of(stage: Stage) -> Int { axis_y - stage * row_height + row_height / 2 }

data Dot { entry: Entry, x: Int, y: Int }

fn Columns.place(self, entries: [Entry]) -> List<Dot> {
  List.filled_by(entries.size, i => {
    year = year_of(entries[i])
    before = entries[..i].count(other => year_of(other) == year)
    after = entries[i + 1..].count(other => year_of(other) == year)
    spacing = min(dot_spacing, (@left(year + 1) - @left(year)) / (before + 1 + after))
    x = @middle(year) + (before - after) * spacing / 2
    Dot { entry: entries[i], x, y: y_of(entries[i].judgment.stage) }
  })
}

// A line joins the ratings that are kept. `focus` is the id of one to draw attention to.
pub view HistoryChart(entries: List<Entry>, focus: Str = "") {
  columns = columns_for(entries) else return
  dots = columns.place(entries)
  kept = dots.filter(dot => dot.entry.doubt is none)

  <div class="history-chart">
    <svg viewBox="0 0 {width} {axis_y + 22}" role="img" aria-label="Decay class by year">
      <Axes columns={columns}/>
      for i in 1..max(1, kept.size) {
        <path class="course" d="M{kept[i - 1].x} {kept[i - 1].y}L{kept[i].x} {kept[i].y}"/>
      }
      for dot in dots key dot.entry.id { <ChartDot dot={dot} has_focus={dot.entry.id == focus}/> }
    </svg>
  </div>
}

view Axes(columns: Columns) {
  for i in 0..columns.count {
    year = columns.first_year + i
    if i % 2 == 0 {
      left = columns.left(year)
      <rect class="band" x="{left}" width="{columns.left(year + 1) - left}" height="{axis_y}"/>
    }
    if i % columns.count.ceil_div(12) == 0 {
      <text class="year" x="{columns.middle(year)}" y="{axis_y + 17}">"{year}"</text>
    }
  }
  for stage in all_stages {
    <path class="level" d="M{label_width} {y_of(stage)}H{width}"/>
    <text class="stage-title" x="{label_width - 10}" y="{y_of(stage) + 4}">
      {stage_title(stage)}
    </text>
  }
}

view ChartDot(dot: Dot, has_focus: Bool) {
  judgment = dot.entry.judgment

  <g
    class="dot {stage_class(judgment.stage)}"
    class.set-aside={dot.entry.doubt is not none}
    transform="translate({dot.x} {dot.y})"
    data-tip="{judgment.observer}, {locale.date(judgment.date)}"
  >
    if has_focus { <circle class="halo" r="17"/> }
    <circle class="face" r="11"/>
    <text y="4.5">"{judgment.stage}"</text>
  </g>
}

// This is small enough for a table's cell.
pub view HistoryStrip(marks: List<Mark>) {
  <span class="strip">
    if marks.is_empty() { <span class="muted">"Not rated yet"</span> }
    for i, mark in marks key i {
      <span
        class="stage-chip {stage_class(mark.stage)}"
        class.set-aside={not mark.is_kept}
        data-tip="{mark.year}"
      >
        "{mark.stage}"
        if not mark.is_kept { <span class="sr-only">" set aside"</span> }
      </span>
    }
  </span>
}
