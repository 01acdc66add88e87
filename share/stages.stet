// The five-class scale on which a log's decay is rated.

pub const last_stage = 5

pub type Stage = Int where 1 <= it <= last_stage, "Choose a decay class from 1 to 5."
