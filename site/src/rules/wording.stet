// The wearer's name and role, as they're set on a pass.
import ./cuts { Point, hole, outline, stays_clear }
import ./layout { Layout, Part }
import ./lettering { Line, is_true_to_size, letters, one_line_size }
import ./names { Kind }
import ./pass { Pass }

// How far the role's ribbon reaches past each end of its words.
pub const ribbon_end = 70

pub fn lines(pass: Pass, layout: Layout, part: Part) -> List<Line> {
  spec words = if part is :name { pass.name } else { pass.role }
  claim result.size >= 1
  claim result.map(line => line.text).flat_map(row => letters(row)) == letters(words)
  claim every line in result { cuts.is_inside(line.area, layout.area(part, pass.format)) }
  claim every line in result { is_true_to_size(line) }

  // Nothing shrinks the words but their band's height, 5 mm at each side, and a ribbon's margins.
  spec is_on_ribbon = part is :role and layout.has_ribbon
  spec width = 150 * pass.format.spots - if is_on_ribbon { 240 } else { 100 }
  spec height = layout.band(part).height - if is_on_ribbon { 16 } else { 0 }
  claim every line in result { line.size >= one_line_size(words, width, height) }

  var area = layout.area(part, pass.format)
  if part is :role and layout.has_ribbon { area = area.inset(ribbon_end, 8) }

  lettering.fit(if part is :name { pass.name } else { pass.role }, area, layout.band(part).align)
}

// The longest name and role that can be typed still have letters, of a size of 0.9 mm or more.
pub proof fn words_never_vanish(pass: Pass, layout: Layout, part: Part) {
  require pass.name.char_count() <= Kind.person.most_letters
  require pass.role.char_count() <= Kind.role.most_letters
  claim every line in lines(pass, layout, part) {
    line.size >= 9 and line.area.right > line.area.left
  }

  prove every line in lines(pass, layout, part) { line.size >= 9 }
}

// Neither the scissors nor the punch comes within 3 mm of a name or a role.
pub proof fn no_cut_crosses_words(pass: Pass, layout: Layout, part: Part) {
  spec cut = outline(pass)
  spec punch = hole(pass.format)
  claim every line in lines(pass, layout, part) {
    every i in 1..cut.size { stays_clear(cut[i - 1], cut[i], line.area) }
  }

  claim every line in lines(pass, layout, part) {
    stays_clear(
      Point { x: punch.left, y: punch.top },
      Point { x: punch.right, y: punch.bottom },
      line.area,
    )
  }
}
