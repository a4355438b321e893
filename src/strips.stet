// Prints, and how they lie side by side in one strip across a roll.
import server/store
import ./paper { Roll, Side }

pub type Border = Int where 0 <= it <= 10_000

// `rank` is the print's place in the photographer's list, from 1. The width and the height are the
// picture's, and the border goes around it on all four sides.
pub data Print {
  rank: Int,
  title: Text,
  paper: Text,
  width_mm: Side,
  height_mm: Side,
  border_mm: Border,
}

// A print that isn't turned has its width across the roll.
pub fn Print.across_mm(self, is_turned: Bool) -> Int {
  (if is_turned { @height_mm } else { @width_mm }) + 2 * @border_mm
}

pub fn Print.along_mm(self, is_turned: Bool) -> Int { @across_mm(not is_turned) }

// `x_mm` is measured from the roll's left edge. A placement has no size of its own, so nothing can
// resize its print.
pub data Placement { print: Print, is_turned: Bool, x_mm: Size }

pub fn Placement.across_mm(self) -> Int { @print.across_mm(@is_turned) }
pub fn Placement.along_mm(self) -> Int { @print.along_mm(@is_turned) }

// Whichever way it's turned, a print takes the paper of its picture and its border.
claim every placed: Placement {
  width = placed.print.width_mm + 2 * placed.print.border_mm
  height = placed.print.height_mm + 2 * placed.print.border_mm
  taken = (placed.across_mm(), placed.along_mm())
  taken == if placed.is_turned { (height, width) } else { (width, height) }
}

// Prints from left to right, which all begin at the same cut across the roll.
pub type Strip {
  pub readonly placements: List<Placement> = [],
  pub readonly width_mm: Size = 0,
  pub readonly length_mm: Size = 0,
}
  // No two prints overlap.
  // allow(slow-guard): a strip has at most one order's prints, and only the store reads one.
  claim every right in 0..@placements.size {
    every left in 0..right {
      @placements[left].x_mm + @placements[left].across_mm() <= @placements[right].x_mm
    }
  }
  // No print sticks out.
  claim every placed in @placements {
    placed.x_mm + placed.across_mm() <= @width_mm and placed.along_mm() <= @length_mm
  }
  // The strip is no longer than its longest print, since its length is what's charged.
  claim @length_mm == 0 or any placed in @placements { placed.along_mm() == @length_mm }

pub Strip is store.Row

pub fn Strip.new() -> Strip { Strip {} }

// Whether the roll is wide enough, and is of the paper that the prints ask for.
pub fn Strip.suits(self, roll: Roll) -> Bool {
  @width_mm <= roll.width_mm and @placements.all(placed => placed.print.paper == roll.paper)
}

pub spec fn Strip.copies_of(self, print: Print) -> Int {
  @placements.count(placed => placed.print == print)
}

// Puts the print to the right of the others.
pub fn Strip.add(edit self, take print: Print, is_turned: Bool) {
  claim @placements == old @placements + [Placement { print, is_turned, x_mm: old @width_mm }]

  placed = Placement { print, is_turned, x_mm: @width_mm }
  @width_mm += placed.across_mm()
  @length_mm = max(@length_mm, placed.along_mm())
  @placements.push(placed)
}

test "prints lie side by side with their borders, and the longest sets the strip's length" {
  print = Print { rank: 1, title: "", paper: "matte", width_mm: 200, height_mm: 300, border_mm: 10 }
  var strip = Strip()
  strip.add(print, false)
  strip.add(print, true)
  expect strip.placements.map(placed => placed.x_mm) == [0, 220]
  expect strip.width_mm == 540 and strip.length_mm == 320
}
