// What describes a log. Everyone in the crew may see all of this, so nothing about a log's decay
// belongs here. A form shows the message that follows each `where`.
import fields
import unicode

pub type Tag = Text
  where not it.is_blank() and it.char_count() <= 20, "Enter a tag of up to 20 characters."

// Tags that differ only in case or spacing have the same key.
pub fn tag_key(tag: Str) -> Text { name_key(tag).replace(" ", "") }

// So do people's names that differ only in case, or in the spaces between the same words.
pub fn name_key(name: Str) -> Text {
  var key = ""
  for char in unicode.name_key(name).chars {
    if not char.is_space() { key.push_char(char) } else if not key.ends_with(" ") { key.push(' ') }
  }

  key
}

pub type Label = Text where it.char_count() <= 60, "Keep this to 60 characters."
pub type Note = Text where it.char_count() <= 500, "Keep this to 500 characters."

pub type Meters = Decimal(2)

// The range is wide enough for UTM coordinates.
pub type Coordinate = Meters
  where -10_000_000 <= it <= 10_000_000, "Enter a distance of up to 10,000,000 meters."

// `east` and `north` are measured from the plot's corner. A log that has both is on the map.
pub data LogDetails {
  tag: Tag,
  species: Label = "",
  section: Label = "",
  east: Coordinate? = none,
  north: Coordinate? = none,
  directions: Note = "",
}

pub LogDetails is fields.Fields

pub fn LogDetails.summary(self) -> Text {
  parts: [Str] = [@species, @section, @directions]
  parts.filter(text => not text.is_blank()).join(" · ")
}
