// Whether people can create their own accounts. A stranger's ratings could never be erased, so a
// plot leader has to invite each person.
pub const anyone_may_join = false
