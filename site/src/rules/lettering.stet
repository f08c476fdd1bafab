// Fits words into an area. A line is drawn at exactly the width that it's given here, so it fits
// whichever font the device has.
import unicode
import ./cuts { Area, is_inside }
import ./layout { Align }

// `size` is the font's. The area is a fifth taller than that, to hold accents and descenders.
pub data Line { text: Text, size: Int, area: Area }

pub fn Line.baseline(self) -> Int { @area.top + @size * 95 / 100 }

pub fn Line.capital_height(self) -> Int { @size * 7 / 10 }

// Sets the text as large as it will go, on up to three lines.
pub fn fit(text: Str, area: Area, align: Align) -> List<Line> {
  require area.left <= area.right and area.top <= area.bottom
  claim every line in result { is_inside(line.area, area) }

  rows = wrappings(text).max_by(choice => merit(choice, area)) else panic("one line is a wrapping")
  size = font_size(rows, area)
  height = size * 6 / 5
  var lines = List<Line>(), top = area.top + (area.height() - rows.size * height) / 2
  for i, row in rows {
    invariant area.top <= top and top + (rows.size - i) * height <= area.bottom

    width = min(measure(row) * size / 1000, area.width())
    left = area.left + indent(align, area.width() - width)
    lines.push(Line {
      text: row,
      size,
      area: Area { left, top, right: left + width, bottom: top + height },
    })

    top += height
  }

  lines
}

fn indent(align: Align, spare: Int) -> Int {
  match align {
    :left => 0
    :center => spare / 2
    :right => spare
  }
}

fn font_size(rows: [Text], area: Area) -> Int {
  require area.left <= area.right and area.top <= area.bottom
  claim result >= 0 and rows.size * (result * 6 / 5) <= area.bottom - area.top

  widest = rows.map(row => measure(row)).max() else 0
  min(area.height() / max(rows.size, 1) * 5 / 6, area.width() * 1000 / max(widest, 1))
}

// Another line has to make the letters about a tenth larger to be worth it.
fn merit(rows: [Text], area: Area) -> Int { font_size(rows, area) * (11 - rows.size) }

// Every way to put the text on one, two or three lines, breaking after a space or a hyphen.
fn wrappings(text: Str) -> List<List<Text>> {
  breaks = unicode.char_indices(text).list().filter_map(((at, c)) => {
    if c is ' ' | '-' and 0 < at < text.size - 1 { some(at + 1) } else { none }
  })

  var found: List<List<Text>> = [[text]]
  for i, first in breaks {
    found.push([text[..first].trim(), text[first..].trim()])
    for second in breaks[i + 1..] {
      found.push([text[..first].trim(), text[first..second].trim(), text[second..].trim()])
    }
  }

  found
}

// The text's width in bold Helvetica or Arial, in thousandths of the font's size.
fn measure(text: Str) -> Size {
  var width: Size = 0
  for c in text.chars { width += advance(c) }
  width
}

fn advance(c: Char) -> Size {
  match c {
    ' ' | ',' | '.' | '/' | '\'' | '’' | 'I' | 'i' | 'j' | 'l' | 'ł' | 'ì'..='ï' | 'Ì'..='Ï' => 278
    '!' | '(' | ')' | '-' | ':' | ';' | 'f' | 't' => 333
    'r' => 389
    'z' => 500
    '0'..='9' | 'J' | 'a' | 'c' | 'e' | 'k' | 's' | 'v' | 'x' | 'y' | 'à'..='ë' => 556
    'F' | 'L' | 'T' | 'Z' => 611
    'E' | 'P' | 'S' | 'V' | 'X' | 'Y' => 667
    'G' | 'O' | 'Q' | 'w' => 778
    'M' => 833
    'm' => 889
    'W' => 944
    else => match unicode.char_width(c) {
      0 => 0
      1 => if c == '&' or unicode.is_upper(c) { 722 } else { 611 }
      else => 1000
    }
  }
}
