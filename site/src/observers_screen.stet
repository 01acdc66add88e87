// Shows the plot leader who is most often involved in a doubt, and which way they lean.
import extra/data_table { Column }
import ../../src/observers { Observer, Pair }
import ./layout { Shell }

fn columns() -> List<Column> {
  [
    data_table.column("name", "Observer"),
    data_table.column("involved", "Doubts involved in"),
    data_table.column("ratings", "Ratings"),
    data_table.column("percent_set_aside", "Set aside"),
    data_table.column("too_fresh", "Too fresh"),
    data_table.column("too_rotten", "Too rotten"),
    data_table.column("toss_ups", "Toss-ups"),
  ]
}

view ObserversScreen() at "/observers" in Shell {
  live report = await Server.observers.report()
  live table = data_table.table(@report.observers, observer => observer.name, columns())
  live most = @report.observers.first()?.involved else 0

  <title>"Observers"</title>
  <main class="flow">
    <header>
      <hgroup>
        <h1>"Observers"</h1>
        <p>
          "Each doubt has two sides: the rating that's set aside, and the nearest kept one that contradicts it."
        </p>
      </hgroup>
    </header>
    <div class="stack">
      <ul class="legend">
        <li><i class="own"></i>"Their rating was set aside"</li>
        <li><i class="other"></i>"Their rating was kept over someone else's"</li>
      </ul>
      <data_table.Table table={@table} label="Observers" empty="Nobody has rated a log yet.">
        view cell(observer, field) {
          match field {
            "name" => <a class="row-link" href="/review?observer={observer.name}">
              {observer.name}
            </a>
            "involved" => <InvolvementBar observer={observer} most={@most}/>
            "percent_set_aside" => "{observer.set_aside} ({observer.percent_set_aside}%)"
            else => "{@table.cell_text(observer, field)}"
          }
        }
      </data_table.Table>
      if @table.page_count > 1 { <data_table.Footer table={@table}/> }
      <p class="muted">
        "Someone who rates more logs is involved more often, so compare the percentages too. A toss-up was set aside only because ties favor newer ratings, and either side may have been right."
      </p>
    </div>
    if not @report.pairs.is_empty() { <Pairs pairs={@report.pairs}/> }
  </main>
}

view InvolvementBar(observer: Observer, most: Int) {
  whole = max(1, most)

  <span class="involvement">
    <span class="bar">
      <i class="own" style.width="{100 * observer.set_aside / whole}%"></i>
      <i class="other" style.width="{100 * (observer.involved - observer.set_aside) / whole}%"></i>
    </span>
    <strong>"{observer.involved}"</strong>
  </span>
}

view Pairs(pairs: List<Pair>) {
  <section class="stack">
    <hgroup>
      <h2>"Who disagrees with whom"</h2>
      <p>"These pairs might gain the most from rating a few logs side by side."</p>
    </hgroup>
    <ul class="pairs">
      for i, pair in pairs key i {
        <li class="card">
          <strong>"{pair.first} and {pair.second}"</strong>
          <span class="muted">{pair.doubts.with_noun("doubt", "doubts")}</span>
        </li>
      }
    </ul>
  </section>
}
