// Where the plot leader moves records between the app and a spreadsheet.
import icons { Icon }
import uploads
import widgets/toasts
import ../../src/download
import ../../src/records { Additions }
import ./layout { Shell }

const example = """
  tag,species,east,north,date,class,observer
  A1,Red oak,12.5,40,2021-07-14,2,Ines Duarte
  A1,,,,2022-07-19,3,Tom Hale
  A2,Yellow birch,31,8.2,,,
  """

view RecordsScreen() at "/records" in Shell {
  <title>"Records"</title>
  <main class="flow narrow">
    <h1>"Records"</h1>
    <section class="stack">
      <h2>"Import from a spreadsheet"</h2>
      <p>
        "Bring in your list of logs, or ratings from earlier years, as a CSV file like this one. You'll see what it adds before anything is saved."
      </p>
      <pre>{example}</pre>
      <p class="muted">
        "Each row needs a tag, and a rating needs a date, a class and an observer. There may also be columns for section, directions and note. A new tag adds a log from its first row, and logs that are already here keep their details."
      </p>
      <p class="muted">
        "Two ratings of one log on one day go in the file's order, so put the earlier one first."
      </p>
      <p class="muted">
        "A row whose outcome is “withdrawn” is left out, whatever its capitals. Nothing else in a column called “outcome” is used or saved."
      </p>
      <Importer/>
    </section>
    <section class="stack">
      <h2>"Download everything"</h2>
      <p>
        "The file has a row for each rating, which says whether it's kept, set aside, a repeat or withdrawn. Keep it from the crew, so that their ratings stay blind."
      </p>
      <div>
        <button on.click={await save_download()}>
          <Icon name={icons.download}/>"Download CSV"
        </button>
      </div>
    </section>
  </main>
}

fn save_download() {
  text = await Server.download.everything()
  Files.download(Files.from_bytes("log-ratings.csv", "text/csv", text))
}

type Step = choosing | refused(Text) | ready(File, Additions)

view Importer() {
  var step = Step.choosing

  action inspect(files: List<File>) {
    queue if running

    file = files.first() else return
    additions = await Server.records.preview(file) catch error {
      @step = :refused(error.message)
      return
    }

    @step = :ready(file, additions)
  }

  fn finish(file: File) {
    added = await Server.records.import_file(file)
    toasts.show("Added {amounts(added)}.", kind: :success)
    @step = :choosing
  }

  if @step is :ready(file, additions) {
    <div class="card stack">
      <Preview additions={additions}/>
      <div class="row">
        <button class="primary" on.click={await finish(file)}>"Import"</button>
        <button on.click={@step = :choosing}>"Cancel"</button>
      </div>
    </div>
  } else {
    if @step is :refused(reason) { <p class="alert danger" role="alert">{reason}</p> }
    <uploads.DropZone class="empty" on.files={inspect(value)}>
      <p>"Drop a CSV file here."</p>
      <uploads.FileButton accept=".csv,text/csv" multiple={false} on.files={inspect(value)}>
        "Choose a file"
      </uploads.FileButton>
    </uploads.DropZone>
  }
}

fn amounts(additions: Additions) -> Text {
  "{additions.tags.size.with_noun("log", "logs")} and {additions.ratings.with_noun("rating", "ratings")}"
}

// New tags and names are listed so that a misspelled one is noticed in time.
view Preview(additions: Additions) {
  <h3>"This file adds {amounts(additions)}"</h3>
  if not additions.tags.is_empty() { <p>"New tags: {first_few(additions.tags)}."</p> }
  if not additions.observers.is_empty() {
    <p>"New observers: {first_few(additions.observers)}."</p>
  }
  if additions.repeats > 0 {
    <p>"It leaves out {additions.repeats.with_noun("repeated rating", "repeated ratings")}."</p>
  }
  if not additions.unread_columns.is_empty() {
    <p>"It leaves out these columns: {additions.unread_columns.join(", ")}."</p>
  }
  <p class="muted">"Check it first, since a rating can never be erased."</p>
}

fn first_few(names: [Text]) -> Text {
  limit = 30
  if names.size <= limit {
    names.join(", ")
  } else {
    "{names[..limit].join(", ")} and {names.size - limit} more"
  }
}
