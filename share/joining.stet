// Whether people can create their own accounts. The sailor's questions may be medical or personal,
// so a coordinator has to invite each of them.
pub const anyone_may_join = false
