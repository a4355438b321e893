// The stored ranks, for claims about who may do what. They're written out again and not read from
// `access.Role`, or a slip in that table would change the claims along with the code.
pub const photographer = 0
pub const printer = 1
pub const curator = 2
