// The part of the plot that someone is working in.
import ../../src/field { FieldLog }

// This lasts from one screen to the next, since a person works through a section. Blank means all.
var chosen = ""

// The section that's chosen, unless it no longer has any logs.
pub helper section_of(logs: List<FieldLog>) {
  pub live name: Text? = if sections_of(logs).has(@chosen) { @chosen } else { none }
  pub live logs_in = logs.filter(log => @name is none or log.details.section == @chosen)
}

pub view SectionPicker(logs: List<FieldLog>) {
  live sections = sections_of(logs)
  live in_force = section_of(logs)

  if @sections.size > 1 or @in_force.name is not none {
    <select
      aria-label="Section"
      style.width="auto"
      value={@in_force.name else ""}
      on.change={@chosen = value}
    >
      <option value="">"The whole plot"</option>
      for section in @sections { <option value={section}>{section}</option> }
    </select>
  }
}

fn sections_of(logs: [FieldLog]) -> List<Text> {
  var sections = List<Text>()
  for log in logs {
    section = log.details.section
    if not section.is_empty() and not sections.has(section) { sections.push(section) }
  }

  sections.sorted()
}
