// Fits words into an area. A line is drawn at exactly the width that it's given here, so it fits
// whichever font the device has.
import unicode
import ./cuts { Area, is_inside }
import ./layout { Align }
import ./names

// `size` is the font's. The area is a fifth taller than that, to hold accents and descenders.
pub data Line { text: Text, size: Int, area: Area }

pub fn Line.baseline(self) -> Int {
  // Capitals and descenders stay inside the area.
  claim if is_true_to_size(self) and @size >= 0 {
    @area.top <= result - @size * 3 / 4 and result + @size * 22 / 100 <= @area.bottom
  }

  @area.top + @size * 95 / 100
}

pub fn Line.capital_height(self) -> Int { @size * 7 / 10 }

// Whether a line's letters are of the size that its area is made for. Drawing them there neither
// squeezes nor stretches them.
pub spec fn is_true_to_size(line: Line) -> Bool {
  line.area.bottom - line.area.top == line.size * 6 / 5
    and line.area.right - line.area.left == measure(line.text) * line.size / 1000
    and line.area.right - line.area.left >= line.size / 4
}

// The characters of a text, apart from its spaces.
pub spec fn letters(text: [u8]) -> [Int] { utf8_chars(text).filter(is_letter) }

spec fn is_letter(code: Int) -> Bool { not (code == ' ' or '\t' <= code <= '\r') }

// The largest size at which the text would fit without wrapping.
pub spec fn one_line_size(text: Str, width: Int, height: Int) -> Int {
  min(height * 5 / 6, width * 1000 / max(measure(text), 1))
}

// How far ink may stick out above or below a line's area, in tenths of the font's size. The common
// Latin letters stay inside, but some others are taller or deeper, and accents pile up.
pub fn overhang(text: Str) -> Int {
  claim if names.is_plain(text) { result == 0 }

  3 * names.tallest_pile(text) + if text.chars.any(c => c > 'ſ') { 2 } else { 0 }
}

// Whether a line of this text stays between two heights, along with what sticks out of it.
pub spec fn is_ink_between(line: Line, text: Str, above: Int, below: Int) -> Bool {
  overhang(text) * line.size <= 10 * min(line.area.top - above, below - line.area.bottom)
}

// Makes an area shorter, if the text would otherwise stick out of it by more than `slack`.
pub fn leave_headroom(text: Str, area: Area, slack: Int) -> Area {
  require area.top <= area.bottom and slack >= 0
  claim result.left == area.left and result.right == area.right
  claim area.top <= result.top <= result.bottom <= area.bottom
  claim every size: Int {
    if size * 6 / 5 <= result.bottom - result.top {
      overhang(text) * size
        <= 10 * (slack + min(result.top - area.top, area.bottom - result.bottom))
    }
  }

  claim result.bottom - result.top
    >= min(area.bottom - area.top, safe_size(text, area.bottom - area.top + 2 * slack) * 6 / 5 - 1)

  height = safe_size(text, area.height() + 2 * slack) * 6 / 5
  trim = max(area.height() - height + 1, 0) / 2
  Area { ..area, top: area.top + trim, bottom: max(area.bottom - trim, area.top + trim) }
}

// The largest size at which a line and its overhangs fit in this much room.
pub fn safe_size(text: Str, room: Int) -> Int { room * 5 / (6 + overhang(text)) }

// Sets the text as large as it will go, on up to three lines.
pub fn fit(text: Str, area: Area, align: Align) -> List<Line> {
  require area.left <= area.right and area.top <= area.bottom
  claim 1 <= result.size <= 3
  claim result.map(line => line.text).flat_map(row => letters(row)) == letters(text)
  claim every line in result { is_inside(line.area, area) }
  claim every line in result { is_true_to_size(line) }
  claim every line in result {
    line.size >= one_line_size(text, area.right - area.left, area.bottom - area.top)
  }

  claim every i in 1..result.size { result[i].area.top == result[i - 1].area.bottom }

  rows = best_wrapping(text, area)
  size = font_size(rows, area)
  height = size * 6 / 5
  var lines = List<Line>(), top = area.top + (area.height() - rows.size * height) / 2
  for i, row in rows {
    invariant area.top <= top and top + (rows.size - i) * height <= area.bottom
    invariant lines.map(line => line.text) == rows[..i]

    width = min(measure(row) * size / 1000, area.width())
    left = area.left + indent(align, area.width() - width)
    lines.push(Line {
      text: row,
      size,
      area: Area { left, top, right: left + width, bottom: top + height },
    })

    top += height
  }

  lines
}

fn best_wrapping(text: Str, area: Area) -> List<Text> {
  require area.left <= area.right and area.top <= area.bottom
  claim is_wrapping(result, text)
  claim font_size(result, area)
    >= one_line_size(text, area.right - area.left, area.bottom - area.top)

  wrappings(text).max_by(choice => merit(choice, area)) else panic("one line is a wrapping")
}

fn indent(align: Align, spare: Int) -> Int {
  match align {
    :left => 0
    :center => spare / 2
    :right => spare
  }
}

fn font_size(rows: [Text], area: Area) -> Int {
  require area.left <= area.right and area.top <= area.bottom
  claim result >= 0 and rows.size * (result * 6 / 5) <= area.bottom - area.top
  claim every row in rows { measure(row) * result <= (area.right - area.left) * 1000 }

  widest = rows.map(row => measure(row)).max() else 0
  min(area.height() / max(rows.size, 1) * 5 / 6, area.width() * 1000 / max(widest, 1))
}

// Another line has to make the letters about a tenth larger to be worth it.
fn merit(rows: [Text], area: Area) -> Int { font_size(rows, area) * (11 - rows.size) }

spec fn is_wrapping(rows: [Text], text: Str) -> Bool {
  1 <= rows.size <= 3 and rows.flat_map(row => letters(row)) == letters(text)
}

// The work of wrapping grows with the cube of the length. Only an edited file has a longer text.
const most_letters_wrapped = 150

// Every way to put the text on one, two or three lines, breaking after a space or a hyphen.
fn wrappings(text: Str) -> List<List<Text>> {
  claim result.size > 0 and result[0] == [text]
  claim every rows in result { is_wrapping(rows, text) }
  claim result.size == 1 or text.char_count() <= most_letters_wrapped

  if text.char_count() > most_letters_wrapped { return [[text]] }
  breaks = unicode.char_indices(text).list().filter_map(((at, c)) => {
    if c is ' ' | '-' and 0 < at < text.size - 1 { some(at + 1) } else { none }
  })

  var found: List<List<Text>> = [[text]]
  for i, first in breaks {
    invariant every rows in found { is_wrapping(rows, text) }

    found.push([text[..first].trim(), text[first..].trim()])
    proof break_keeps_letters(text, first)
    for second in breaks[i + 1..] {
      invariant every rows in found { is_wrapping(rows, text) }

      thirds: List<Text> = [text[..first].trim(), text[first..second].trim(), text[second..].trim()]
      proof break_keeps_letters(text[first..], second - first)
      prove is_wrapping(thirds, text)
      found.push(thirds)
    }
  }

  found
}

proof fn break_keeps_letters(text: [u8], at: Int) {
  require 0 <= at <= text.size and is_utf8(text[..at]) and is_utf8(text[at..])
  claim letters(text) == letters(text[..at].trim()) + letters(text[at..])
  claim letters(text[at..].trim()) == letters(text[at..])

  utf8_chars_trimmed(text[..at], is_letter)
  utf8_chars_trimmed(text[at..], is_letter)
  prove text == text[..at] + text[at..]
}

// The text's width in bold Helvetica or Arial, in thousandths of the font's size. It's never zero,
// even for bare accents, since a browser would ignore that width and let them run on.
pub fn measure(text: Str) -> Size {
  claim 278 <= result <= 1000 * max(text.char_count(), 1)

  var width: Size = 0
  for c in text.chars {
    invariant width + 1000 * _rest.char_count() <= 1000 * text.char_count()

    width += advance(c)
  }

  max(width, advance(' '))
}

fn advance(c: Char) -> Size {
  match c {
    ' ' | ',' | '.' | '/' | '\'' | '’' | 'I' | 'i' | 'j' | 'l' | 'ł' | 'ì'..='ï' | 'Ì'..='Ï' => 278
    '!' | '(' | ')' | '-' | ':' | ';' | 'f' | 't' => 333
    'r' => 389
    'z' => 500
    '0'..='9' | 'J' | 'a' | 'c' | 'e' | 'k' | 's' | 'v' | 'x' | 'y' | 'à'..='ë' => 556
    'F' | 'L' | 'T' | 'Z' => 611
    'E' | 'P' | 'S' | 'V' | 'X' | 'Y' => 667
    'G' | 'O' | 'Q' | 'w' => 778
    'M' => 833
    'm' => 889
    'W' => 944
    else => match unicode.char_width(c) {
      0 => 0
      1 => if c == '&' or unicode.is_upper(c) { 722 } else { 611 }
      else => 1000
    }
  }
}
