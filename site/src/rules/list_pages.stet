// Where the entries of a refuse list go on paper. Lengths are in tenths of a millimeter.
import ./cuts { Area }
import ./lettering { Line, letters }
import ./pass
import ./refusals { Entry }

pub const rows_top = 360
const rows_bottom = 1780

// A line has room for a 7 mm font. Words wrap before they'd go below 6.4 mm, which is 18 points.
const line_height = 84
const least_size = 64
const padding = 8

pub table Column | left: Int | right: Int {
  number         | 30        | 420
  name           | 480       | 1710
  role           | 1770      | 2470
}

fn Column.words(self, entry: Entry) -> Text {
  match self {
    :number => pass.number_text(entry.number)
    :name => entry.name
    :role => entry.role
  }
}

fn Column.set(self, entry: Entry, top: Int, height: Size) -> List<Line> {
  area = Area { left: @left, top, right: @right, bottom: top + height }
  lettering.fit(@words(entry), area, if self is :number { :right } else { :left })
}

fn Column.height(self, entry: Entry) -> Size {
  claim line_height <= result <= 3 * line_height

  for count in 1..3 {
    if @set(entry, 0, count * line_height)[0].size >= least_size { return count * line_height }
  }

  3 * line_height
}

pub data Row {
  entry: Entry,
  top: Int,
  bottom: Int,
  number: List<Line>,
  name: List<Line>,
  role: List<Line>,
}

fn row_at(top: Int, entry: Entry) -> Row {
  claim result.entry == entry and result.top == top and is_whole(result)
  claim top < result.bottom <= top + 3 * line_height + 2 * padding

  (number, name, role) =
    (Column.number.height(entry), Column.name.height(entry), Column.role.height(entry))
  Row {
    entry,
    top,
    bottom: top + max(number, max(name, role)) + 2 * padding,
    number: Column.number.set(entry, top + padding, number),
    name: Column.name.set(entry, top + padding, name),
    role: Column.role.set(entry, top + padding, role),
  }
}

// Whether no letter is left out, or leaves its row and column.
spec fn is_whole(row: Row) -> Bool {
  is_cell(row, :number, row.number, pass.number_text(row.entry.number))
    and is_cell(row, :name, row.name, row.entry.name)
    and is_cell(row, :role, row.role, row.entry.role)
}

spec fn is_cell(row: Row, column: Column, lines: [Line], words: Str) -> Bool {
  cell = Area { left: column.left, top: row.top, right: column.right, bottom: row.bottom }
  lines.map(line => line.text).flat_map(text => letters(text)) == letters(words)
    and every line in lines { cuts.is_inside(line.area, cell) }
}

// An empty list has one empty page.
pub fn pages(entries: [Entry]) -> List<List<Row>> {
  // Each entry is there once, in order, and is whole on its page.
  claim result.size >= 1 and result.flat_map(rows => rows.map(row => row.entry)) == entries
  claim every rows in result { is_laid_out(rows) }

  var full = List<List<Row>>(), rows = List<Row>()
  for entry in entries {
    row = row_at(rows.last()?.bottom else rows_top, entry)
    if row.bottom <= rows_bottom {
      rows.push(row)
    } else {
      full.push(rows)
      rows = [row_at(rows_top, entry)]
    }
  }

  full + [rows]
}

spec fn is_laid_out(rows: [Row]) -> Bool {
  (every row in rows {
    is_whole(row) and rows_top <= row.top and row.bottom <= rows_bottom
  }) and every i in 1..rows.size { rows[i].top == rows[i - 1].bottom }
}
