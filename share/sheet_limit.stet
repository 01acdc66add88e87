// The page checks this too, since a sheet that's far too long wouldn't fit in a request.

pub const max_sheet_ratings = 500

pub fn too_many_ratings(count: Int) -> Text {
  "A sheet has at most {max_sheet_ratings} ratings, and this one has {count.with_commas()}. Enter the rest as another sheet."
}
