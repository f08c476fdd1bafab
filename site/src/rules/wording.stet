// The names of the wearer, the role, the zones and the fair, and the number, as they're set on a
// pass.
import ./cuts { Area, Point, hole, keeps_margin, outline, stays_clear }
import ./edge { Spot }
import ./layout { Layout, Part, SymbolPlace }
import ./lettering { Line, is_ink_between, is_true_to_size, letters, one_line_size }
import ./names { Kind }
import ./pass { Format, Number, Pass, body_height }

// How far the role's ribbon reaches past each end of its words.
pub const ribbon_end = 70

pub fn lines(pass: Pass, layout: Layout, part: Part) -> List<Line> {
  spec words = if part is :name { pass.name } else { pass.role }
  claim result.size >= 1
  claim result.map(line => line.text).flat_map(row => letters(row)) == letters(words)
  claim every line in result { cuts.is_inside(line.area, layout.area(part, pass.format)) }
  claim every line in result { is_true_to_size(line) }

  // Even the accents are below the hole, and above the cut.
  claim every line in result { is_ink_between(line, words, 105, 620) }

  // Nothing shrinks the words but their band's height, 5 mm at each side, a ribbon's margins, and
  // accents that would stick out by nearly 3 mm.
  spec is_on_ribbon = part is :role and layout.has_ribbon
  spec width = 150 * pass.format.spots - if is_on_ribbon { 240 } else { 100 }
  spec height = layout.band(part).height - if is_on_ribbon { 16 } else { 0 }
  claim every line in result {
    line.size
      >= min(one_line_size(words, width, height), lettering.safe_size(words, height + 56) - 2)
  }

  // Plain words give up no room to accents.
  claim if names.is_plain(words) {
    every line in result { line.size >= one_line_size(words, width, height) }
  }

  var area = layout.area(part, pass.format)
  if part is :role and layout.has_ribbon { area = area.inset(ribbon_end, 8) }

  text = if part is :name { pass.name } else { pass.role }
  lettering.fit(
    text,
    between_cuts(text, area, hole(pass.format).bottom, body_height),
    layout.band(part).align,
  )
}

// The part of an area where a text's accents can't touch the line of the cut above or below.
fn between_cuts(text: Str, area: Area, above: Int, below: Int) -> Area {
  half_a_line = 2
  lettering.leave_headroom(text, area, min(area.top - above, below - area.bottom) - half_a_line)
}

// The longest name and role that can be typed still have letters, of a size of 0.9 mm or more.
pub proof fn words_never_vanish(pass: Pass, layout: Layout, part: Part) {
  require pass.name.char_count() <= Kind.person.most_letters
  require pass.role.char_count() <= Kind.role.most_letters
  require max(names.tallest_pile(pass.name), names.tallest_pile(pass.role)) <= names.most_accents
  claim every line in lines(pass, layout, part) {
    line.size >= 9 and line.area.right > line.area.left
  }

  prove every line in lines(pass, layout, part) { line.size >= 9 }
}

// Neither the scissors nor the punch comes within 3 mm of a name or a role.
pub proof fn no_cut_crosses_words(pass: Pass, layout: Layout, part: Part) {
  spec cut = outline(pass)
  spec punch = hole(pass.format)
  claim every line in lines(pass, layout, part) {
    every i in 1..cut.size { stays_clear(cut[i - 1], cut[i], line.area) }
  }

  claim every line in lines(pass, layout, part) {
    stays_clear(
      Point { x: punch.left, y: punch.top },
      Point { x: punch.right, y: punch.bottom },
      line.area,
    )
  }
}

pub fn title_lines(title: Str, format: Format) -> List<Line> {
  claim every line in result { is_ink_between(line, title, 0, 620) }

  area = Area { left: 60, top: 28, right: hole(format).left - 30, bottom: 118 }
  lettering.fit(title, between_cuts(title, area, 0, body_height), :left)
}

pub proof fn no_cut_crosses_title(pass: Pass, title: Str) {
  spec cut = outline(pass)
  claim every line in title_lines(title, pass.format) {
    line.area.right <= hole(pass.format).left - 30
      and every i in 1..cut.size { keeps_margin(cut[i - 1], cut[i], line.area, 0) }
  }
}

// The number is in the top right corner. One that's too long for that is squeezed, and not shrunk.
pub fn number_line(number: Number, format: Format) -> Line {
  claim result.text == "{number}" and result.size >= 70
  claim result.area.height() == result.size * 6 / 5 and result.area.width() > 0

  (text, size, right) = ("{number}", 72, format.width() - 50)
  left = max(right - lettering.measure(text) * size / 1000, hole(format).right + 35)
  Line { text, size, area: Area { left, top: 33, right, bottom: 119 } }
}

// The number is 3 mm or more from the cut and the hole, and clear of the other names.
pub proof fn number_stays_clear(
  pass: Pass,
  number: Number,
  title: Str,
  layout: Layout,
  part: Part,
) {
  spec digits = number_line(number, pass.format)
  spec cut = outline(pass)
  claim every i in 1..cut.size { stays_clear(cut[i - 1], cut[i], digits.area) }
  claim hole(pass.format).right + 30 <= digits.area.left and digits.area.right < pass.format.width()
  claim every line in title_lines(title, pass.format) { line.area.right < digits.area.left }
  claim every line in lines(pass, layout, part) { 0 < digits.area.bottom < line.area.top }
}

// Whether something is 1 mm or more inside a spot's tab, so that a snip takes all of it off.
spec fn is_on_tab(area: Area, spot: Spot) -> Bool {
  150 * spot + 10 <= area.left <= area.right <= 150 * spot + 140
    and 630 <= area.top <= area.bottom <= 840
}

pub fn symbol_area(spot: Spot, place: SymbolPlace) -> Area {
  claim is_on_tab(result, spot) and result.width() == place.size and result.height() == place.size

  tab = cuts.tab_area(spot)
  left = tab.left + (tab.width() - place.size) / 2
  top = tab.top + place.top
  Area { left, top, right: left + place.size, bottom: top + place.size }
}

pub fn zone_lines(name: Str, spot: Spot, place: SymbolPlace) -> List<Line> {
  claim if place is not :alone {
    result.map(line => line.text).flat_map(row => letters(row)) == letters(name)
  }

  claim every line in result { is_on_tab(line.area, spot) and is_true_to_size(line) }
  claim every line in result { is_ink_between(line, name, 620, 850) }
  spec symbol = symbol_area(spot, place)
  claim every line in result {
    line.area.bottom <= symbol.top or line.area.top >= symbol.bottom
  }

  if place is :alone { return [] }
  tab = cuts.tab_area(spot)
  top = tab.top + place.label_top
  area = Area { ..tab.inset(14, 0), top, bottom: top + 80 }
  lettering.fit(name, between_cuts(name, area, tab.top, tab.bottom), :center)
}

// This is for a pass with any tabs, so it also covers snipping off a neighbor later.
pub proof fn no_cut_crosses_zone_name(pass: Pass, name: Str, spot: Spot, place: SymbolPlace) {
  spec cut = outline(pass)
  claim every line in zone_lines(name, spot, place) {
    every i in 1..cut.size { keeps_margin(cut[i - 1], cut[i], line.area, 10) }
  }
}
