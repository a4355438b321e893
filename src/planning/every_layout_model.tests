// The plainest model of the least charge, for up to five prints on any papers and rolls. It tries
// each print in each row and on each roll, both ways round.
import /src/paper { Roll }
import /src/planning { plan }
import /src/strips { Print }
import ./jobs { Job, ranks_in }

pub data ModelRow { roll: Int, width: Int, length: Int }

fn model_fits(rows: [ModelRow], rolls: [(Text, Roll)]) -> Bool {
  rows.all(row => {
    used = rows.sum(other => if other.roll == row.roll { other.length } else { 0 })
    row.width <= rolls[row.roll].1.width_mm and used <= rolls[row.roll].1.length_mm
  })
}

// The least length that holds these rows and the prints too, or none if they don't fit.
pub fn shortest_of_every_layout(prints: [Print], rolls: [(Text, Roll)], rows: [ModelRow]) -> Int? {
  if not model_fits(rows, rolls) { return none }
  print = prints.first() else return rows.sum(row => row.length)
  (a, b) = (print.width_mm + 2 * print.border_mm, print.height_mm + 2 * print.border_mm)
  var choices = List<List<ModelRow>>()
  for (width, length) in [(a, b), (b, a)] {
    for at, (_, stocked) in rolls {
      if stocked.paper == print.paper {
        choices.push(rows + [ModelRow { roll: at, width, length }])
      }
    }

    for at, row in rows {
      if rolls[row.roll].1.paper != print.paper { continue }
      var joined = copy rows
      joined[at] = ModelRow { ..row, width: row.width + width, length: max(row.length, length) }
      choices.push(joined)
    }
  }

  choices.filter_map(choice => shortest_of_every_layout(prints[1..], rolls, choice)).min()
}

test "a short list gets the same prints and the same charge as by trying every layout" (job: Job) {
  (prints, rolls) = (copy job.prints().first_items(5), copy job.rolls().first_items(3))
  var accepted = List<Print>()
  for print in prints {
    if shortest_of_every_layout(accepted + [print], rolls, []) is some(length)
        and length <= job.budget {
      accepted.push(print)
    }
  }

  layout = plan(prints, rolls, job.budget)
  expect ranks_in(layout) == accepted.map(print => print.rank)
  expect layout.length_mm() == shortest_of_every_layout(accepted, rolls, [])
}
