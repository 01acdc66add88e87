// The paper sheets that someone has entered this year, where they can take one back.
import icons { Icon }
import locale
import widgets/dialog
import ../../src/field { EnteredSheet }
import ./layout { Shell }

view SheetsScreen() at "/field/sheets" in Shell {
  live sheets = await Server.field.entered_sheets()

  <title>"Your paper sheets"</title>
  <main class="flow narrow">
    <a class="back" href="/field"><Icon name={icons.arrow_left}/>"Back to the sheet"</a>
    <header>
      <hgroup>
        <h1>"Your paper sheets"</h1>
        <p>"If you gave one the wrong day, withdraw it and enter it again."</p>
      </hgroup>
      <a class="button" href="/field/enter">"Enter a sheet"</a>
    </header>
    if @sheets.is_empty() {
      <p class="empty">"You haven't entered a sheet this year."</p>
    }
    <ul class="list">
      for entered in @sheets key entered.id.2 { <SheetRow entered={entered}/> }
    </ul>
  </main>
}

view SheetRow(entered: EnteredSheet) {
  live name = "sheet {entered.id.2}, of {locale.date(entered.day)}"
  live counting = entered.counting.with_noun("rating still counts", "ratings still count")

  fn withdraw() {
    detail = "Its ratings will no longer count, even those that you've corrected, though the plot leader can still see them. Any that you've made afresh will stay."
    if await dialog.confirm("Withdraw {@name}?", detail: detail, accept: "Withdraw") {
      await Server.field.withdraw_sheet(entered.id)
    }
  }

  <li>
    <div>
      <strong>"Visit of {locale.date(entered.day)}"</strong>
      <small>
        "Sheet {entered.id.2}, entered on {locale.date(entered.entered_on)}. {@counting}."
      </small>
    </div>
    if entered.counting > 0 {
      <button aria-label="Withdraw {@name}" on.click={await withdraw()}>"Withdraw"</button>
    }
  </li>
}
