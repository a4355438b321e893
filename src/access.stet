// Who may do what. A role includes the ones below it.
import server/verbs

pub const curator_rank = 2

// The first account, which can also dismiss a curator.
pub const director_rank = 3

// A handler that takes this refuses everyone of a lower role.
pub type Curator = verbs.HasRole<Text, curator_rank>
