// A paper sheet as it's being typed in, when anything may be missing or mistaken.
import calls
import time
import ../../share/plot { Note, Tag }
import ../../share/sheet_limit { max_sheet_ratings, too_many_ratings }
import ../../share/stages { Stage }
import ../../src/field { PaperLine }

// `tag` stays as it was when the line was begun, so that the server notices a change of tag.
pub data TypedLine { key log_id: Int, tag: Tag, class: Text = "", note: Text = "" }

pub fn TypedLine.is_blank(self) -> Bool { @class.is_blank() and @note.is_blank() }

pub fn TypedLine.stage(self) -> Stage? { Stage.of(try @class.trim().to_int()) }

pub data TypedSheet { day: time.Date? = none, lines: List<TypedLine> = [] }

// Fails with the tag of each line that's wrong, since it may be out of sight.
pub fn TypedSheet.ratings(self) -> List<PaperLine> {
  var ratings = List<PaperLine>(), problems = Map<Text, List<Text>>()
  for line in @lines {
    problem = match (line.stage(), Note.of(line.note)) {
      (some(stage), some(note)) => {
        ratings.push(PaperLine { log_id: line.log_id, tag: line.tag, stage, note })
        continue
      }
      (some(_), none) => "Keep a note to 500 characters"
      else => if line.class.is_blank() { "A note needs a class" } else { "A class is from 1 to 5" }
    }

    problems.get_or_insert(problem, []).push(line.tag)
  }

  if not problems.is_empty() {
    reasons = problems.map((problem, tags) => "{problem}: {tags.join(", ")}.")
    fail calls.invalid("Nothing was saved. {reasons.join(" ")}")
  }

  if ratings.size > max_sheet_ratings { fail calls.invalid(too_many_ratings(ratings.size)) }
  ratings
}
