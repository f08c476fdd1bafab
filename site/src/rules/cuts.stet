// Where the scissors and the hole punch go, measured from a pass's top left corner.
import ./edge { Spot }
import ./pass { Format, Pass, body_height, pass_height, tab_width }

pub data Point { x: Int, y: Int }
pub data Area { left: Int, top: Int, right: Int, bottom: Int }

pub fn Area.width(self) -> Int { @right - @left }
pub fn Area.height(self) -> Int { @bottom - @top }

pub fn Area.inset(self, x: Int, y: Int) -> Area {
  Area { left: @left + x, top: @top + y, right: @right - x, bottom: @bottom - y }
}

pub spec fn is_inside(inner: Area, outer: Area) -> Bool {
  outer.left <= inner.left <= inner.right <= outer.right
    and outer.top <= inner.top <= inner.bottom <= outer.bottom
}

// Whether the rectangle between two points keeps a margin from an area. A straight cut between the
// points is inside that rectangle.
pub spec fn keeps_margin(from: Point, to: Point, area: Area, margin: Int) -> Bool {
  max(from.x, to.x) <= area.left - margin
    or min(from.x, to.x) >= area.right + margin
    or max(from.y, to.y) <= area.top - margin
    or min(from.y, to.y) >= area.bottom + margin
}

// 3 mm allows for a shaky hand.
pub spec fn stays_clear(from: Point, to: Point, area: Area) -> Bool {
  keeps_margin(from, to, area, 30)
}

// One corner is clipped, so a pass that's back to front doesn't match a gate's card.
pub const corner = 60

pub const face_top = 170
pub const face_bottom = 590
const side_margin = 50

// The part of a pass that the name and the role may use.
pub fn face(format: Format) -> Area {
  Area {
    left: side_margin,
    top: face_top,
    right: format.width() - side_margin,
    bottom: face_bottom,
  }
}

// The square that holds the hole for a lanyard.
pub fn hole(format: Format) -> Area {
  middle = format.width() / 2
  Area { left: middle - 30, top: 45, right: middle + 30, bottom: 105 }
}

pub fn tab_area(spot: Spot) -> Area {
  Area {
    left: spot * tab_width,
    top: body_height,
    right: (spot + 1) * tab_width,
    bottom: pass_height,
  }
}

// The one line that's cut. It goes down the left side, along the tabs, and round to where it began.
pub fn outline(pass: Pass) -> List<Point> {
  claim result.size == 2 * pass.format.spots + 4 and result.first() == result.last()

  // Spot n runs from 15n mm to 15(n + 1) mm on every pass. The cut goes below a tab that's kept,
  // and across the root of any other.
  claim every spot in 0..pass.format.spots {
    y = if pass.keeps(spot) { 850 } else { 620 }
    result[2 * spot + 1] == Point { x: 150 * spot, y }
      and result[2 * spot + 2] == Point { x: 150 * spot + 150, y }
  }

  // The rest of it is the two sides, the top and the clipped corner.
  claim result[2 * pass.format.spots + 1..]
    == [Point { x: 150 * pass.format.spots, y: 0 }, Point { x: 60, y: 0 }, Point { x: 0, y: 60 }]

  claim every i in 1..result.size { stays_clear(result[i - 1], result[i], face(pass.format)) }

  start = Point { x: 0, y: corner }
  var points: List<Point> = [start]
  for spot in 0..pass.format.spots {
    tab = tab_area(spot)
    y = if pass.keeps(spot) { tab.bottom } else { tab.top }
    points.push(Point { x: tab.left, y })
    points.push(Point { x: tab.right, y })
  }

  points + [Point { x: pass.format.width(), y: 0 }, Point { x: corner, y: 0 }, start]
}
