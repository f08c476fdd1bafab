// The wearer's name and role, as they're set on a pass.
import ./cuts { Point, hole, outline, stays_clear }
import ./layout { Layout, Part }
import ./lettering { Line }
import ./pass { Pass }

// How far the role's ribbon reaches past each end of its words.
pub const ribbon_end = 70

pub fn lines(pass: Pass, layout: Layout, part: Part) -> List<Line> {
  claim every line in result { cuts.is_inside(line.area, layout.area(part, pass.format)) }

  var area = layout.area(part, pass.format)
  if part is :role and layout.has_ribbon { area = area.inset(ribbon_end, 8) }

  lettering.fit(if part is :name { pass.name } else { pass.role }, area, layout.band(part).align)
}

// Neither the scissors nor the punch comes within 3 mm of a name or a role.
pub proof fn no_cut_crosses_words(pass: Pass, layout: Layout, part: Part) {
  spec cut = outline(pass)
  spec punch = hole(pass.format)
  claim every line in lines(pass, layout, part) {
    every i in 1..cut.size { stays_clear(cut[i - 1], cut[i], line.area) }
  }

  claim every line in lines(pass, layout, part) {
    stays_clear(
      Point { x: punch.left, y: punch.top },
      Point { x: punch.right, y: punch.bottom },
      line.area,
    )
  }
}
