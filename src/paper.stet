// Paper types and rolls. Every length is in whole millimeters.
import unicode

// The upper limits are far past any real printer: 100 m for a side, and 10 km for a roll.
pub type Side = Int where 1 <= it <= 100_000
pub type RollLength = Int where 0 <= it <= 10_000_000

// Rows are cut from the start of a roll, so the next one begins at `used_mm`. The last `queued_mm`
// of that isn't printed yet. It's 0 for a roll that was saved before there was a queue.
pub data Roll { paper: Text, width_mm: Side, length_mm: Int, used_mm: Int = 0, queued_mm: Int = 0 }
  where 0 <= queued_mm <= used_mm <= length_mm

pub fn Roll.left_mm(self) -> Int { @length_mm - @used_mm }
pub fn Roll.printed_mm(self) -> Int { @used_mm - @queued_mm }

// A paper type as someone typed it. The limit is on the spelling that's stored, which may be the
// longer, so that if one spelling of a paper is accepted then all of them are.
pub type PaperName = Text
  where 1 <= unicode.name_key(it).char_count() <= 80, "must have 1 to 80 characters"

// The one spelling that's stored and compared, so that "Baryté " and "baryté" are the same paper.
pub fn paper_type(name: PaperName) -> Text { unicode.name_key(name) }

expect paper_type(" BARYTE\u{301} ") == paper_type("baryté")
expect paper_type("matte") != paper_type("gloss")
