// Which number each pass gets when it's printed.
import ./fair { Fair }
import ./pass { Pass }

// Whether its number is higher than any that the fair has given out.
fn is_new(paper: Pass, fair: Fair) -> Bool { (paper.number else 0) > fair.last_number }

// The due passes as they go on the sheets. `tried` has those of a print that she has yet to answer
// for.
pub fn numbered(fair: Fair, due: [Pass], tried: [Pass]) -> List<Pass> {
  claim result.size == due.size
  claim every i in 0..due.size { result[i] == Pass { ..due[i], number: result[i].number } }

  // A second try at a pass keeps its number, and any other print gets a new one.
  claim every i in 0..due.size {
    if any paper in tried { paper.is_print_of(due[i]) and fair.worn.has(paper) } {
      tried.has(result[i]) and fair.worn.has(result[i])
    } else {
      is_new(result[i], fair)
    }
  }

  // The new numbers count on from the last, in order and with no gaps.
  claim every i in 0..result.size {
    if is_new(result[i], fair) {
      (result[i].number else 0)
        == fair.last_number + 1 + result[..i].count(paper => is_new(paper, fair))
    }
  }

  var on_sheets = List<Pass>(), last = fair.last_number
  for wanted in due {
    invariant last == fair.last_number + on_sheets.count(paper => is_new(paper, fair))

    if tried.first_where(paper => paper.is_print_of(wanted) and fair.worn.has(paper))
        is some(paper) {
      on_sheets.push(paper)
    } else {
      last += 1
      on_sheets.push(Pass { ..wanted, number: last })
    }
  }

  on_sheets
}

// Records a print, and gives what's on its sheets.
pub fn issue(edit fair: Fair, due: [Pass], tried: [Pass] = []) -> ignorable List<Pass> {
  claim result == numbered(old fair, due, tried)
  claim fair.worn == old fair.worn + result.filter(paper => is_new(paper, old fair))

  // Every number on the sheets is used up.
  claim every paper in result { fair.worn.has(paper) and not is_new(paper, fair) }

  on_sheets = numbered(fair, due, tried)
  fair.note_batch(on_sheets.filter(paper => is_new(paper, fair)))
  on_sheets
}
