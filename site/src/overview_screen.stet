// The plot leader's first screen.
import icons { Icon }
import ../../share/stages { all_stages, stage_title }
import ../../src/overview { Census, Overview, SurveyedLog }
import ../../src/visits
import ./layout { Shell }
import ./map_layout { Pin }
import ./plot_map { PlotMap }
import ./stage_views { StageChip, StageParade, stage_class }

view OverviewScreen() at "/plot" in Shell {
  live plot = await Server.overview.of_plot()

  <title>"The plot"</title>
  <main class="flow">
    <header>
      <hgroup>
        <h1>"The plot in {@plot.year}"</h1>
        <p>"Decay only advances, so a rating that falls means that someone misjudged."</p>
      </hgroup>
      if @plot.to_review > 0 {
        <a class="button primary" href="/review">"Review the doubts"</a>
      }
    </header>
    if @plot.logs.is_empty() and @plot.ratings == 0 {
      <FirstSteps/>
    } else {
      <Figures plot={@plot}/>
      <div class="halves">
        <section class="stack">
          <h2>"Each log's latest kept class"</h2>
          <PlotMap pins={@plot.logs.map(pin_for)}><Legend/></PlotMap>
        </section>
        <div class="stack beside-map">
          <DecayByYear years={@plot.years}/>
          <Unrated year={@plot.year} logs={@plot.logs.filter(log => not log.is_rated_this_year)}/>
        </div>
      </div>
    }
  </main>
}

view FirstSteps() {
  <div class="card stack">
    <StageParade/>
    <h2>"Set up your plot"</h2>
    <ol>
      <li>
        <a href="/logs">"Add your tagged logs"</a>
        ", or "
        <a href="/records">"import them"</a>
        " with their earlier ratings."
      </li>
      <li>
        <a href="/people">"Invite the crew"</a>
        ". Each of them rates without seeing anyone else's answer."
      </li>
      <li>"Come back to review the ratings that don't fit their log's history."</li>
    </ol>
  </div>
}

view Figures(plot: Overview) {
  rated = plot.logs.count(log => log.is_rated_this_year)

  <dl class="stats">
    <div><dt>"Logs rated this year"</dt><dd>"{rated} of {plot.logs.size}"</dd></div>
    <div><dt>"Ratings kept"</dt><dd>{(plot.ratings - plot.set_aside).with_commas()}</dd></div>
    <div><dt>"Set aside"</dt><dd>{plot.set_aside.with_commas()}</dd></div>
    <div><dt>"Left to review"</dt><dd>{plot.to_review.with_commas()}</dd></div>
  </dl>
}

fn pin_for(log: SurveyedLog) -> Pin {
  pin = Pin { id: log.id, details: log.details, link: "/logs/{log.id}", status: "not rated yet" }
  stage = log.stage else return pin
  status = stage_title(stage).lower_ascii()
  Pin { ..pin, mark: "{stage}", status, class: stage_class(stage), is_ringed: log.needs_review }
}

view Legend() {
  <ul class="legend">
    for stage in all_stages { <li><StageChip stage={stage}/>{stage_title(stage)}</li> }
    <li><span class="stage-chip set-aside"></span>"Has a doubt to review"</li>
  </ul>
}

view DecayByYear(years: List<Census>) {
  most = years.map(census => census.counts.sum()).max() else return

  <section class="stack">
    <hgroup>
      <h2>"Logs in each class, by year"</h2>
      <p>"A log is counted by its last kept rating of that year, if it has one."</p>
    </hgroup>
    <ul class="years">
      for census in years { <YearBar census={census} most={most}/> }
    </ul>
  </section>
}

view YearBar(census: Census, most: Int) {
  <li>
    <span class="muted">"{census.year}"</span>
    <span class="bar">
      for stage in all_stages if census.counts[stage - 1] > 0 {
        count = census.counts[stage - 1]
        label = "{census.year}: {count} in class {stage}"

        // A sliver has no room for its number, so the keyboard has to reach its tooltip.
        is_sliver = count * 20 < most
        <span
          class={stage_class(stage)}
          style.width="{100.0 * F64(count) / F64(most)}%"
          role="img"
          aria-label={label}
          data-tip={label}
          tabindex={if is_sliver { "0" }}
        >
          if not is_sliver { "{count}" }
        </span>
      }
    </span>
  </li>
}

view Unrated(year: Int, logs: List<SurveyedLog>) {
  wanted = logs.count(log => log.is_wanted)

  <section class="stack">
    <h2>"Still to rate in {year}"</h2>
    if logs.is_empty() {
      <p>"Every log in the survey has been rated."</p>
    } else {
      <p>
        "There's no rating yet for {logs.size.with_noun("log", "logs")}, with {wanted} flagged for a visit."
      </p>
    }
    if wanted < logs.size {
      <div>
        <button on.click={await Server.visits.ask_for_unrated()}>
          <Icon name={icons.flag}/>"Flag them for the crew"
        </button>
      </div>
    }
  </section>
}
