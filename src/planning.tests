// Worked examples. The planner's other tests are in planning/:
//
// - layout_rules.tests has the rules that every layout keeps, and prices.tests those on its price.
// - Four slow models say what the least charge is: every_layout_model.tests for up to five prints,
//   ten_prints_model.tests, and for long lists one_size_model.tests and few_sizes_model.tests.
// - jobs.tests makes the lists and the rolls for all of them.
import ./paper { Side }
import ./planning/jobs { on_matte, ranked, ranks_in, roll, with_ids }

fn Layout.reasons(self) -> List<Reason> { @left_out.map(left_out => left_out.reason) }

test "an allowance of exactly the length is enough" {
  (prints, rolls) = (ranked([("matte", 500, 400)]), with_ids([roll("matte", 610, 5_000)]))
  expect ranks_in(plan(prints, rolls, 400)) == [1]
  expect plan(prints, rolls, 399).reasons() == [:over_allowance]
}

test "a print that's over the allowance is skipped, and smaller ones below it are still taken" {
  prints =
    ranked([("matte", 400, 400), ("matte", 600, 600), ("matte", 200, 400), ("matte", 50, 50)])
  layout = plan(prints, with_ids([roll("matte", 610, 5_000)]), 450)
  expect ranks_in(layout) == [1, 3, 4] and layout.length_mm() == 450
}

test "one allowance covers every paper, and papers never share a row" {
  rolls = with_ids([roll("matte", 610, 5_000), roll("gloss", 610, 5_000)])
  prints = ranked([("gloss", 100, 100), ("matte", 100, 100)])
  expect plan(prints, rolls, 200).rows.map(row => row.roll) == ["roll 1", "roll 0"]
  expect ranks_in(plan(prints, rolls, 199)) == [1]
}

test "each print that's left out has its reason" {
  rolls = with_ids([roll("matte", 610, 500), Roll { ..roll("gloss", 610, 500), used_mm: 500 }])
  prints = ranked([("silk", 1, 1), ("matte", 611, 611), ("matte", 600, 501), ("gloss", 1, 1)])
  expect plan(prints, rolls, 5_000).reasons()
    == [:unknown_paper, :too_wide, :out_of_paper, :out_of_paper]
}

test "nothing is accepted from no list, no rolls or no allowance" {
  (prints, rolls) = (ranked([("matte", 1, 1)]), with_ids([roll("matte", 610, 500)]))
  expect plan([], rolls, 9).rows.is_empty() and plan(prints, [], 9).rows.is_empty()
  expect plan(prints, rolls, 0).rows.is_empty()
}

test "earlier prints are turned and regrouped to make room" {
  rolls = with_ids([roll("matte", 610, 5_000)])
  expect ranks_in(plan(ranked(List.filled(3, ("matte", 200, 300))), rolls, 300)) == [1, 2, 3]
  expect ranks_in(plan(ranked(List.filled(4, ("matte", 200, 300))), rolls, 400)) == [1, 2, 3, 4]
}

test "a small print gives up the end of the wide roll to one that needs it" {
  rolls = with_ids([roll("matte", 1_118, 800), roll("matte", 610, 5_000)])
  layout = plan(ranked([("matte", 500, 500), ("matte", 1_100, 800)]), rolls, 5_000)
  expect ranks_in(layout) == [1, 2] and layout.length_mm() == 1_300
}

test "a small print isn't left out for a larger one that ranks below it" {
  prints = on_matte([
    (300, 450),
    (400, 500),
    (200, 300),
    (130, 180),
    (300, 300),
    (240, 300),
    (130, 180),
    (300, 450),
    (240, 300),
    (200, 250),
    (200, 250),
    (300, 400),
  ])

  layout = plan(prints, with_ids([roll("matte", 914, 30_000)]), 1_200)
  expect ranks_in(layout).first_items(11) == [1, 2, 3, 4, 5, 6, 7, 8, 9, 10, 11]
}

test "twelve prints of one size go in three full rows, if the allowance only covers that" {
  prints = on_matte(List.filled(12, (200, 250)))
  layout = plan(prints, with_ids([roll("matte", 1_118, 30_000)]), 600)
  expect ranks_in(layout).size == 12
}

// It would cost 5,588 mm without the case for one size in `densest_shelf`.
test "a series that outlasts the wide roll gets a short mix of upright and turned rows" {
  rolls = with_ids([roll("matte", 1_524, 1_600), roll("matte", 1_118, 30_000)])
  layout = plan(on_matte(List.filled(37, (355, 494))), rolls, 30_000)
  expect layout.left_out.is_empty() and layout.length_mm() == 5_511
}

test "a long list of prints that tile the roll wastes nothing" {
  sizes: [(Str, Side, Side)] = [("matte", 200, 300), ("matte", 400, 600), ("matte", 150, 100)]
  prints = ranked(List.filled_by(180, at => sizes[at % 3]))
  layout = plan(prints, with_ids([roll("matte", 600, 50_000)]), 50_000)
  expect layout.left_out.is_empty() and layout.length_mm() == 60 * (100 + 400 + 25)
}
