// How the name, the role and the symbols are arranged. All of a fair's passes share one layout.
import json { Json }
import ./cuts { Area, face, face_bottom, face_top }
import ./pass { Format }

const least_height = 60

pub table Part | label: Str {
  name         | "Name"
  role         | "Role"
}

pub table Align | label: Str {
  left          | "Left"
  center        | "Center"
  right         | "Right"
}

// Where a symbol and its zone's name go, measured from the root of the tab.
pub table SymbolPlace | label: Str    | size: Int | top: Int | label_top: Int {
  above               | "Above words" | 108       | 22       | 138
  below               | "Below words" | 108       | 106      | 18
  alone               | "Alone"       | 124       | 57       | 0
}

// A strip that runs across the face of the pass.
pub data Band { top: Int, height: Int, align: Align }
  where least_height <= height <= face_bottom and face_top <= top <= face_bottom - height

pub type Layout {
  name: Band,
  role: Band,
  pub symbols: SymbolPlace,
  pub has_ribbon: Bool,  // Whether the role is in white on a dark ribbon.
}
  // The name and the role never overlap.
  claim @name.top + @name.height <= @role.top or @role.top + @role.height <= @name.top

pub Layout is Json

pub fn Layout.new() -> Layout {
  Layout {
    name: Band { top: 190, height: 250, align: :center },
    role: Band { top: 460, height: 120, align: :center },
    symbols: :above,
    has_ribbon: true,
  }
}

pub fn Layout.band(self, part: Part) -> Band {
  if part is :name { @name } else { @role }
}

fn Layout.other_band(self, part: Part) -> Band {
  if part is :name { @role } else { @name }
}

pub fn Layout.area(self, part: Part, format: Format) -> Area {
  band = @band(part)
  Area { ..face(format), top: band.top, bottom: band.top + band.height }
}

pub fn Layout.align(edit self, part: Part, align: Align) {
  if part is :name { @name.align = align } else { @role.align = align }
}

// Moves a part down, as far as the face allows. It pushes the other part along, and they change
// places once its middle has passed the other's.
pub fn Layout.move(edit self, part: Part, distance: Int) {
  band = @band(part)
  @place(part, band.top + distance, band.height)
}

// Makes a part taller, into whatever room the other leaves.
pub fn Layout.grow(edit self, part: Part, amount: Int) {
  band = @band(part)
  room = face_bottom - face_top - @other_band(part).height
  height = (band.height + amount).clamp(least_height, room)
  @place(part, band.top - (height - band.height) / 2, height)
}

pub fn Layout.swap(edit self) { (@name, @role) = (mirrored(@name), mirrored(@role)) }

fn mirrored(band: Band) -> Band {
  Band { ..band, top: face_top + face_bottom - band.top - band.height }
}

fn Layout.place(edit self, part: Part, wanted_top: Int, height: Int) {
  other = @other_band(part)
  (top, other_top) = if 2 * wanted_top + height < 2 * other.top + other.height {
    upper = wanted_top.clamp(face_top, face_bottom - other.height - height)
    (upper, max(other.top, upper + height))
  } else {
    lower = wanted_top.clamp(face_top + other.height, face_bottom - height)
    (lower, min(other.top, lower - other.height))
  }

  placed = Band { ..@band(part), top, height }
  pushed = Band { ..other, top: other_top }
  (@name, @role) = if part is :name { (placed, pushed) } else { (pushed, placed) }
}
