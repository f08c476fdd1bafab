// The one drawing of a pass, which every preview and every sheet uses.
import icons
import ../rules/cuts { Area, corner }
import ../rules/edge { Spot }
import ../rules/layout { Layout, SymbolPlace }
import ../rules/lettering { Line }
import ../rules/marks { Mark }
import ../rules/pass { Format, Number, Pass, pass_height }
import ../rules/wording { ribbon_end }
import ./shapes { Block, Lines, Shape, Words, points_text }

// A pass as it looks once it has been cut out. Its children are drawn over it.
pub view PassPicture(pass: Pass, title: Str, layout: Layout, children: view(), ...svg) {
  <svg
    class="pass-picture"
    viewBox="0 0 {pass.format.width()} {pass_height}"
    role="img"
    aria-label="Pass for {pass.name}, {pass.role}: {pass.zones_text()}"
    ...
  >
    <polygon points={points_text(cuts.outline(pass))} fill="white" stroke="black" stroke-width="3"/>
    <Face pass={pass} title={title} layout={layout}/>
    children()
  </svg>
}

// A pass as it's printed, with its cuts marked.
pub view UncutPass(pass: Pass, title: Str, layout: Layout, ...g) {
  <g class="uncut-pass" ...>
    <Face pass={pass} title={title} layout={layout}/>
    for spot in 0..pass.format.spots {
      if not pass.keeps(spot) { <Waste spot={spot}/> }
    }
    <polygon
      class="cut"
      points={points_text(cuts.outline(pass))}
      fill="none"
      stroke="black"
      stroke-width="4"
    />
  </g>
}

view Face(pass: Pass, title: Str, layout: Layout) {
  role_lines = wording.lines(pass, layout, :role)

  <Awning title={title} format={pass.format} number={pass.number}/>
  <Lines class="name" lines={wording.lines(pass, layout, :name)} fill="black"/>
  if layout.has_ribbon {
    <Ribbon lines={role_lines} band={layout.area(:role, pass.format)}/>
  }
  <Lines class="role" lines={role_lines} fill={if layout.has_ribbon { "white" } else { "black" }}/>
  for spot in 0..pass.format.spots {
    if pass.tabs[spot] is some(mark) { <Tab spot={spot} mark={mark} place={layout.symbols}/> }
  }
}

view Awning(title: Str, format: Format, number: Number?) {
  hole = cuts.hole(format)
  digits = number.map(it => wording.number_line(it, format))
  label_end = if digits is some(line) { line.area.left - 25 } else { format.width() - 50 }
  label = Area { left: hole.right + 30, top: 48, right: label_end, bottom: 100 }
  scallops = "q-37.5 56-75 0".repeat(format.spots * 2)

  <path d="M0 {corner}L{corner} 0H{format.width()}V125{scallops}Z" fill="#14213d"/>
  <Lines class="title" lines={wording.title_lines(title, format)} fill="white"/>
  if label.width() > 0 {
    <Words class="label" text="GATE PASS" area={label} align={:right} fill="#ffd21f"/>
  }
  if digits is some(line) { <Lines class="serial" lines={[line]} fill="white"/> }
  <Block class="hole" area={hole} rx="30" fill="white"/>
}

view Ribbon(lines: [Line], band: Area) {
  left = (lines.map(line => line.area.left).min() else return) - ribbon_end
  right = (lines.map(line => line.area.right).max() else return) + ribbon_end
  middle = (band.top + band.bottom) / 2

  <path
    d="M{left} {band.top}H{right}L{right - 32} {middle}L{right} {band.bottom}H{left}L{left + 32} {middle}Z"
    fill="#14213d"
  />
}

// The dotted line is where to snip if the zone is withdrawn later.
pub view Tab(spot: Spot, mark: Mark, place: SymbolPlace) {
  tab = cuts.tab_area(spot)
  symbol = wording.symbol_area(spot, place)

  <g class="tab" fill={mark.ink.lettering}>
    <Block area={tab.inset(6, 7)} fill={mark.ink.color}/>
    <Block area={tab} fill="none" stroke="black" stroke-width="2" stroke-dasharray="3 7"/>
    <Shape symbol={mark.symbol} left={symbol.left} top={symbol.top} size={symbol.width()}/>
    <Lines lines={wording.zone_lines(mark.name, spot, place)}/>
  </g>
}

// A forbidden tab has no symbol or color, so it opens nothing even if it's left on by mistake.
view Waste(spot: Spot) {
  tab = cuts.tab_area(spot)

  <g class="waste" transform="translate({tab.left} {tab.top})">
    <rect width={tab.width()} height={tab.height()} fill="#d4d4d4"/>
    <path
      d="M0 0L{tab.width()} {tab.height()}M{tab.width()} 0L0 {tab.height()}"
      stroke="white"
      stroke-width="12"
    />
    <circle cx="75" cy="115" r="52" fill="white"/>
    <icons.Icon name={icons.scissors} x="39" y="79" width="72" height="72"/>
  </g>
}
