import colors
import palette

test "every symbol stands out from its ink by 7 to 1" {
  for ink in Ink.all {
    [back, front] =
      [ink.color, ink.lettering].filter_map(text => colors.parse(text)) else panic("not a color")
    expect palette.contrast(back, front) >= 7.0
  }
}
