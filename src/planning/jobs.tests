// Lists of prints and stocks of rolls, for the planner's tests.
import random
import /src/paper { Roll, Side }
import /src/planning { Layout }
import /src/strips { Print }

pub fn roll(paper: Str, width_mm: Side, length_mm: Side) -> Roll {
  Roll { paper, width_mm, length_mm }
}

pub fn with_ids(rolls: [Roll]) -> List<(Text, Roll)> {
  List.filled_by(rolls.size, at => ("roll {at}", rolls[at]))
}

// Each is a paper, a width and a height, with no border.
pub fn ranked(sizes: [(Str, Side, Side)]) -> List<Print> {
  List.filled_by(sizes.size, at => {
    (paper, width_mm, height_mm) = sizes[at]
    Print { rank: at + 1, title: "", paper, width_mm, height_mm, border_mm: 0 }
  })
}

pub fn on_matte(sizes: [(Side, Side)]) -> List<Print> {
  ranked(sizes.map(((width_mm, height_mm)) => ("matte", width_mm, height_mm)))
}

// The ranks of the prints that were accepted, from the highest.
pub fn ranks_in(layout: Layout) -> List<Int> {
  layout.rows.flat_map(row => row.strip.placements.map(placed => placed.print.rank)).sorted()
}

// Small numbers, so that ties and exact fits are common.
pub type Kind = matte | gloss
pub type Small = Int where 1 <= it <= 12
pub type Thin = Int where 0 <= it <= 1
pub type Short = Int where 1 <= it <= 60
pub data AnyPrint { kind: Kind, width: Small, height: Small, border: Thin }
pub data AnyRoll { kind: Kind, width: Small, length: Short }

pub data Job { wanted: List<AnyPrint>, stock: List<AnyRoll>, budget: Short }
  where wanted.size <= 30 and stock.size <= 6

pub fn Job.prints(self) -> List<Print> {
  List.filled_by(@wanted.size, at => {
    AnyPrint { kind, width, height, border } = @wanted[at]
    Print {
      rank: at + 1,
      title: "",
      paper: kind.name,
      width_mm: width,
      height_mm: height,
      border_mm: border,
    }
  })
}

pub fn Job.rolls(self) -> List<(Text, Roll)> {
  with_ids(
    @stock.map(each_roll => roll(each_roll.kind.name, each_roll.width + 4, each_roll.length))
  )
}

// Generated lists are mostly short enough to search, so this makes one that isn't. It has thirty
// prints and three rolls of one paper, and an allowance that seldom covers them all.
pub fn long_job(seed: Int) -> Job {
  var rng = random.new(seed)
  wanted = List.filled_by(30, _ => {
    AnyPrint { kind: :matte, width: 1 + rng.below(8), height: 1 + rng.below(12), border: 0 }
  })

  stock = List.filled_by(3, _ => AnyRoll {
    kind: :matte,
    width: 4 + rng.below(9),
    length: 1 + rng.below(60),
  })

  Job { wanted, stock, budget: 31 + rng.below(30) }
}

// The same, but some of the prints and one more roll are of a second paper.
pub fn long_mixed_job(seed: Int) -> Job {
  var rng = random.new(seed)
  job = long_job(seed)
  wanted =
    job.wanted.map(it => AnyPrint { ..it, kind: if rng.below(4) == 0 { :gloss } else { :matte } })
  Job { ..job, wanted, stock: job.stock + [AnyRoll { kind: :gloss, width: 8, length: 20 }] }
}

pub fn random_prints(edit rng: random.Rng, count: Int, papers: [Text]) -> List<Print> {
  List.filled_by(count, at => Print {
    rank: at + 1,
    title: "",
    paper: papers[at % papers.size],
    width_mm: 10 + rng.below(30),
    height_mm: 10 + rng.below(50),
    border_mm: rng.below(3),
  })
}

// A width and a height.
pub type Sides = (Side, Side)

const ordinary_sizes: List<Sides> = [
  (130, 180),
  (200, 300),
  (210, 297),
  (297, 420),
  (300, 300),
  (300, 400),
  (400, 400),
  (400, 500),
  (400, 600),
  (406, 508),
  (420, 594),
  (500, 500),
  (500, 700),
  (600, 600),
  (600, 900),
]

pub fn ordinary_width(edit rng: random.Rng) -> Side { [610, 914, 1_118, 1_524][rng.below(4)] }

// Up to `most` prints of each size, which is ordinary or odd. They're in series or shuffled, and
// are sent either way round.
pub fn few_sizes(edit rng: random.Rng, size_count: Int, most: Int) -> List<Sides> {
  var sizes = List<Sides>()
  for _ in 0..size_count {
    (a, b): Sides = if rng.below(3) == 0 {
      (100 + rng.below(500), 100 + rng.below(800))
    } else {
      ordinary_sizes[rng.below(ordinary_sizes.size)]
    }

    for _ in 0..=rng.below(most) {
      sizes.push(if rng.below(4) == 0 { (b, a) } else { (a, b) })
    }
  }

  if rng.below(2) == 0 { rng.shuffle(edit sizes) }
  sizes
}

// A long roll of this width, and up to two narrower ones.
pub fn ordinary_rolls(edit rng: random.Rng, width_mm: Side) -> List<(Text, Roll)> {
  narrower = List.filled_by(rng.below(3), _ => {
    roll("matte", 300 + rng.below(width_mm - 300), 1 + rng.below(30_000))
  })

  with_ids(narrower + [Roll { paper: "matte", width_mm, length_mm: 200_000 }])
}
