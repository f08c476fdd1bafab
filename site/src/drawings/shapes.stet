// The small pieces that passes, cards and sheets are drawn from.
import ../rules/cuts { Area, Point }
import ../rules/layout { Align }
import ../rules/lettering { Line }
import ../rules/marks { Mark, Symbol }

pub fn points_text(points: [Point]) -> Text { points.map(point => "{point.x},{point.y}").join(" ") }

// `textLength` is what holds a line to the area that was proved to be clear of the cuts.
pub view Lines(lines: [Line], ...g) {
  <g font-family="Helvetica, Arial, 'Liberation Sans', sans-serif" font-weight="700" ...>
    for i, line in lines key i {
      <text
        x={line.area.left}
        y={line.baseline()}
        font-size={line.size}
        textLength={line.area.width()}
        lengthAdjust="spacingAndGlyphs"
        text-rendering="geometricPrecision"
      >
        {line.text}
      </text>
    }
  </g>
}

pub view Words(text: Str, area: Area, align: Align = :center, ...Lines) {
  <Lines lines={lettering.fit(text, area, align)} .../>
}

pub view Block(area: Area, ...rect) {
  <rect x={area.left} y={area.top} width={area.width()} height={area.height()} .../>
}

pub view Shape(symbol: Symbol, left: Int, top: Int, size: Int, ...path) {
  <path d={symbol.path} transform="translate({left} {top}) scale({F64(size) / 100.0})" .../>
}

// A zone's symbol on its color, to go beside its name.
pub view Swatch(mark: Mark) {
  <svg class="swatch" viewBox="0 0 100 100" aria-hidden="true">
    <rect width="100" height="100" rx="16" fill={mark.ink.color}/>
    <Shape symbol={mark.symbol} left={17} top={17} size={66} fill={mark.ink.lettering}/>
  </svg>
}
