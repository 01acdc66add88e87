// Puts a log at the top of the crew's sheet, or takes it off.
import icons { Icon }
import ../../src/visits

pub view VisitButton(id: Int, is_wanted: Bool) {
  <button type="button" on.click={await Server.visits.set_wanted(id, not is_wanted)}>
    <Icon name={if is_wanted { icons.flag_off } else { icons.flag }}/>
    if is_wanted { "Cancel the visit" } else { "Ask for a visit" }
  </button>
}
