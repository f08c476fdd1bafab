// Estimates how a pass reads from a distance. Lengths are in tenths of a millimeter.
import ./layout { Layout, Part }
import ./pass { Pass }
import ./wording

pub const most_paces = 10
pub type Paces = Int where 1 <= it <= most_paces

const pace = 7500
const arms_length = 4500

// These are how many times its own height a letter can be from the eye. The first is close to a
// sign painter's rule of thumb, and the second is near the limit of normal sight.
const easy_ratio = 400
const hard_ratio = 650

pub table Verdict | label: Str {
  clear           | "Clear"
  hard            | "A squint"
  lost            | "Too small"
}

pub fn verdict(height: Int, paces: Paces) -> Verdict {
  if paces <= clear_paces(height) { return :clear }
  if paces * pace <= height * hard_ratio { :hard } else { :lost }
}

// The most paces from which something this tall is easy to read.
pub fn clear_paces(height: Int) -> Int { height * easy_ratio / pace }

pub fn letter_height(pass: Pass, layout: Layout, part: Part) -> Int {
  wording.lines(pass, layout, part)[0].capital_height()
}

pub fn meters(paces: Paces) -> F64 { F64(paces * pace) / 10_000.0 }

// How much to shrink a thing so that, on a screen at arm's length, it looks this far away.
pub fn apparent_scale(paces: Paces) -> F64 { F64(arms_length) / F64(paces * pace) }

// The finest detail that can be seen, which is one minute of arc.
pub fn finest_detail(paces: Paces) -> F64 { F64(paces * pace) / 3438.0 }

expect [4, 5, 6, 7].map(paces => verdict(75, paces)) == [:clear, :hard, :hard, :lost]
expect apparent_scale(3) == 0.2
