// Where passes go on paper. Lengths are in tenths of a millimeter.
import ./cuts { Area, Point, is_inside, stays_clear }
import ./pass { Format, pass_height }

// A sheet leaves at least 12 mm of margin on both A4 and Letter, so no printer has to shrink it.
pub const sheet_width = 2500
pub const sheet_height = 1840
pub const footer_top = 1770

const top_margin = 5
const gap = 40
const rows = 2

fn columns(format: Format) -> Int { sheet_width / (format.width() + gap) }

pub fn capacity(format: Format) -> Int { rows * columns(format) }

pub fn place(format: Format, index: Size) -> Area {
  require index < capacity(format)
  claim result.width() == format.width() and result.height() == pass_height
  claim is_inside(result, Area { left: 0, top: 0, right: sheet_width, bottom: footer_top })

  across = columns(format)
  pitch = format.width() + gap
  left = (sheet_width + gap - across * pitch) / 2 + index % across * pitch
  top = top_margin + index / across * (pass_height + gap)
  Area { left, top, right: left + format.width(), bottom: top + pass_height }
}

// Cutting out one pass can't cut into another.
pub proof fn passes_stay_apart(format: Format, first: Size, second: Size) {
  require first < second < capacity(format)

  spec area = place(format, first)
  claim stays_clear(
    Point { x: area.left, y: area.top },
    Point { x: area.right, y: area.bottom },
    place(format, second),
  )
}

expect Format.all.map(capacity) == [6, 4, 2, 2]
expect place(:lanyard, 3) == Area { left: 1270, top: 895, right: 2470, bottom: 1745 }
