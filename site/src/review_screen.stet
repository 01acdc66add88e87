// Where the plot leader works through the ratings that are set aside.
import calls
import locale
import extra/data_table/pagination { Pagination }
import widgets/tabs
import widgets/toasts
import ../../share/findings { Finding }
import ../../src/reviews { Case, ListedCase }
import ./history_chart { HistoryChart }
import ./layout { Shell }
import ./visit_button { VisitButton }
import ./wording

view ReviewScreen(
  edit reviewed: Bool = false,
  edit page: Int = 1,
  observer: Text? = none,
) at "/review" in Shell {
  live found = await Server.reviews.list(@reviewed, observer, @page)

  <title>"Review"</title>
  <main class="flow">
    <header>
      <hgroup>
        <h1>
          if observer is some(name) { "Doubts involving {name}" } else { "Doubtful ratings" }
        </h1>
        <p>
          "These are the fewest that can be set aside so that no log gets fresher. A review records your finding, and doesn't change what's kept."
        </p>
      </hgroup>
      if observer is not none { <a class="button" href="/review">"Show everyone's"</a> }
    </header>
    <div class="stack">
      <tabs.Tabs
        id="cases"
        aria-label="Doubts"
        items={[false, true]}
        selected={@reviewed}
        on.select={(@reviewed, @page) = (value, 1)}
      >
        view label(is_reviewed) {
          if is_reviewed { "Reviewed ({@found.reviewed})" } else { "To review ({@found.open})" }
        }
      </tabs.Tabs>
      <tabs.Panel id="cases" class="stack">
        if @found.cases.is_empty() {
          <p class="empty">
            if @reviewed { "Nothing has been reviewed yet." } else { "There's nothing to review." }
          </p>
        }
        for listed in @found.cases key listed.case.id { <CaseCard listed={listed}/> }
      </tabs.Panel>
      if @found.page_count > 1 {
        <Pagination page={@found.page} page_count={@found.page_count} on.change={@page = value}/>
      }
    </div>
  </main>
}

view CaseCard(listed: ListedCase) {
  live case = listed.case
  live judgment = @case.entry.judgment

  <article class="card case">
    <div class="stack">
      <header>
        <hgroup>
          <h2><a href="/logs/{@case.log_id}">"Log {listed.details.tag}"</a></h2>
          <p>{listed.details.summary()}</p>
        </hgroup>
        if not listed.is_retired {
          <VisitButton id={@case.log_id} is_wanted={listed.is_wanted}/>
        }
      </header>
      <HistoryChart entries={@case.entries} focus={@case.id}/>
    </div>
    <div class="stack">
      <div class="account">
        <h3>"{@judgment.observer} rated it {@judgment.stage} on {locale.date(@judgment.date)}"</h3>
        if @case.entry.doubt is some(doubt) {
          <p>{wording.explain(@judgment, doubt)}</p>
          if doubt.is_tie {
            <p class="muted">
              <span class="badge warning">"Toss-up"</span>
              " It lost only because ties favor newer ratings."
            </p>
          }
        }
        if not @case.entry.note.is_blank() {
          <p class="muted">"Their note says “{@case.entry.note}”"</p>
        }
      </div>
      <Decision case={@case}/>
    </div>
  </article>
}

view Decision(case: Case) {
  live decision = calls.deciding_on(case)
  var is_changing = false

  // A doubt that has reopened starts afresh, since its review was about another rating.
  live settled = if case.is_open { none } else { case.entry.verdict }

  if case.entry.verdict is some(verdict) and not @is_changing {
    <p class="verdict">{wording.verdict(verdict)}</p>
  }
  if not case.is_open and not @is_changing {
    <div><button on.click={@is_changing = true}>"Change finding"</button></div>
  } else {
    <form
      on.submit={
        await Server.reviews.decide(@decision.seen, form)
        toasts.show("Your review is saved.", kind: :success)
        @is_changing = false
      }
    >
      <fieldset name="finding" class="findings" aria-label="Your finding">
        for finding in Finding.all {
          <label>
            <input
              type="radio"
              name="finding"
              value={finding.name}
              checked={@settled?.finding == finding}
              required
            />
            {finding.title}
          </label>
        }
      </fieldset>
      <div class="note">
        <div>
          <input
            name="note"
            aria-label="Note"
            placeholder="Note (optional)"
            value={@settled?.note else ""}
          />
        </div>
        <button>"Save review"</button>
      </div>
    </form>
  }
}
