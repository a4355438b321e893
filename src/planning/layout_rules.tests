// The rules that every layout has to keep, however short it is. They're tried on drawn jobs.
import /src/paper { Roll }
import /src/planning { LeftOut, plan }
import ./every_layout_model { ModelRow, shortest_of_every_layout }
import ./jobs { Job, long_job, long_mixed_job, ranks_in }

fn expect_sound(job: Job) {
  layout = plan(job.prints(), job.rolls(), job.budget)
  expect layout.length_mm() <= job.budget

  for (id, stocked) in job.rolls() {
    strips = layout.rows.filter(row => row.roll == id).map(row => row.strip)
    expect strips.sum(strip => strip.length_mm) <= stocked.length_mm
    for strip in strips {
      expect 0 < strip.width_mm <= stocked.width_mm
      expect strip.placements.all(placed => placed.print.paper == stocked.paper)
    }
  }

  ranks = ranks_in(layout) + layout.left_out.map(left_out => left_out.print.rank)
  expect ranks.sorted() == job.prints().map(print => print.rank)
}

// A print that a shorter list gets is only lost from a longer one if a higher print is gained.
fn expect_ranks_kept(job: Job) {
  var before = List<Int>()
  for count in 0..=job.wanted.size {
    accepted = ranks_in(plan(job.prints()[..count], job.rolls(), job.budget))
    gained = accepted.filter(rank => not before.has(rank))
    expect before.all(rank => accepted.has(rank) or gained.any(higher => higher < rank))
    before = accepted
  }
}

// No print that's left out would fit beside a row for nothing, or could have had a row of its own
// on what's left of the rolls and the allowance.
fn expect_allowance_used(job: Job) {
  (layout, rolls) = (plan(job.prints(), job.rolls(), job.budget), Map.of_pairs(job.rolls()))
  for LeftOut { print, .. } in layout.left_out {
    (a, b) = (print.width_mm + 2 * print.border_mm, print.height_mm + 2 * print.border_mm)
    for id, stocked in rolls {
      if stocked.paper != print.paper { continue }
      used = layout.rows.sum(row => if row.roll == id { row.strip.length_mm } else { 0 })
      length = min(stocked.length_mm - used, job.budget - layout.length_mm())
      expect (a > stocked.width_mm or b > length) and (b > stocked.width_mm or a > length)
    }

    for row in layout.rows {
      stocked = rolls.get(row.roll) else panic("the roll is one of the job's")
      if stocked.paper != print.paper { continue }
      (gap, length) = (stocked.width_mm - row.strip.width_mm, row.strip.length_mm)
      expect (a > gap or b > length) and (b > gap or a > length)
    }
  }
}

// No print that's left out could join a row, or start one, if the prints that rank below it were
// taken out of the layout.
fn expect_no_place_taken(job: Job) {
  (layout, rolls) = (plan(job.prints(), job.rolls(), job.budget), job.rolls())
  for LeftOut { print, .. } in layout.left_out {
    rows = layout.rows.map(row => {
      higher = row.strip.placements.filter(placed => placed.print.rank < print.rank)
      ModelRow {
        roll: rolls.find_where(((id, _)) => id == row.roll) else panic("it's one of the job's"),
        width: higher.sum(placed => placed.across_mm()),
        length: higher.map(placed => placed.along_mm()).max() else 0,
      }
    })

    if shortest_of_every_layout([print], rolls, rows) is some(length) { expect length > job.budget }
  }
}

// No row would fit on what's left of a narrower roll, or of one as wide that's nearer its end.
fn expect_wide_rolls_spared(job: Job) {
  layout = plan(job.prints(), job.rolls(), job.budget)
  rolls = job.rolls().map(((id, stocked)) => {
    used_mm = layout.rows.sum(row => if row.roll == id { row.strip.length_mm } else { 0 })
    (id, Roll { ..stocked, used_mm })
  })

  for row in layout.rows {
    (_, own) =
      rolls.first_where(((id, _)) => id == row.roll) else panic("the roll is one of the job's")
    for (id, other) in rolls {
      if id == row.roll or other.paper != own.paper { continue }
      if row.strip.width_mm > other.width_mm or row.strip.length_mm > other.left_mm() { continue }
      expect (own.width_mm, own.left_mm() + row.strip.length_mm)
        <= (other.width_mm, other.left_mm())
    }
  }
}

test "a layout fits its rolls and its allowance, and accounts for each print once" (job: Job) {
  expect_sound(job)
}

test "a lower print never pushes out a higher one" (job: Job) { expect_ranks_kept(job) }

test "a print is never left out while there is plainly room for it" (job: Job) {
  expect_allowance_used(job)
}

test "a row is on the narrowest roll that holds it, and of those the nearest its end" (job: Job) {
  expect_wide_rolls_spared(job)
}

test "a long list's layout fits, keeps its ranks, uses the allowance and spares wide rolls" {
  set_time_limit(120s)
  for seed in 0..300 {
    job = long_job(seed)
    expect_sound(job)
    expect_allowance_used(job)
    expect_wide_rolls_spared(job)
    if seed < 20 { expect_ranks_kept(job) }
  }
}

test "a lower print never has the room that a higher one needs" (job: Job) {
  expect_no_place_taken(job)
}

test "a lower print never has a higher one's room in a long list, on one paper or two" {
  set_time_limit(480s)
  for seed in 0..600 {
    for job in [long_job(seed), long_mixed_job(seed)] {
      expect_sound(job)
      expect_no_place_taken(job)
    }
  }
}

// A search of many jobs found the seeds in the next three tests, since what they show is rare. A
// change to `long_job` or to the packing may call for new ones.
//
// In this job, print 17 is over the allowance, and 18 is accepted. Packing again for print 20 then
// shows room for 17, so the planner goes back to it, and 18 no longer fits.
test "an accepted print gives way once the planner finds that a higher one would have fitted" {
  job = long_job(3_568)
  expect ranks_in(plan(job.prints()[..19], job.rolls(), job.budget)).last_items(2) == [16, 18]
  expect ranks_in(plan(job.prints()[..20], job.rolls(), job.budget)).last_items(2) == [16, 17]
  expect_ranks_kept(job)
}

// In job 1,290, print 19 is over the allowance. Packing again for print 28 then leaves a gap that
// holds it for nothing. Job 1,035 showed the same under an earlier way of packing.
test "a refused print gets a gap that a later repacking opens" {
  expect_allowance_used(long_job(each(1_035, 1_290)))
}

// In this job, print 27 is 1 x 11 and comes when 1 mm of the allowance is left. Only a roll that's
// 11 wide will do, and those are used up until some of their rows move to the one that's 10 wide.
test "a refused print gets the paper that's freed by moving rows to a narrower roll" {
  expect_allowance_used(long_job(651))
}
