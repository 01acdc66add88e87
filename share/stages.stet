// The five-class scale on which a log's decay is rated.

pub const last_stage = 5

pub type Stage = Int where 1 <= it <= last_stage, "Choose a decay class from 1 to 5."

pub const all_stages: List<Stage> = [1, 2, 3, 4, 5]

pub table stage_title(stage: Stage) -> Str {
  1    => "Freshly fallen"
  2    => "Loosening"
  3    => "Softening"
  4    => "Collapsing"
  else => "Nearly soil"
}

pub table stage_signs(stage: Stage) -> Str {
  1    => "The bark is tight and the twigs are on. The wood is hard, and branches hold it up."
  2    => "The twigs are gone and the bark is coming away. A blade goes in only at the surface."
  3    => "Little bark is left. The outer wood pulls apart by hand, but the core bears its weight."
  4    => "It's soft right through and breaks into blocks. It has sagged to an oval on the ground."
  else => "It's a low, mossy mound of powdery wood, whose outline is hard to follow."
}
