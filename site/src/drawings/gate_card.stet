// The card that hangs at a gate. It uses the passes' own drawing of the tab, so the two match.
import ../rules/cuts { Area }
import ../rules/edge { Gate, spot_count }
import ../rules/layout { SymbolPlace }
import ../rules/pass { Format, Pass, tab_width }
import ../rules/sheets { sheet_width }
import ./pass_art { Tab }
import ./shapes { Block, Shape, Words, points_text }
import ./sheet { Sheet }

const left = 30
const right = sheet_width - 30

// The enlarged tab is to the left of this, and the gauge to its right.
const divide = 660

pub view GateCard(gate: Gate, title: Str, format: Format, place: SymbolPlace) {
  tab = cuts.tab_area(gate.spot)

  <Sheet caption="{title} gate card: {gate.mark.name}">
    <Banner gate={gate}/>
    <Words
      text="Look for this tab"
      area={Area { left, top: 470, right: divide - 60, bottom: 560 }}
    />
    <g transform="translate({left} 590) scale(3.75) translate({-tab.left} {-tab.top})">
      <Tab spot={gate.spot} mark={gate.mark} place={place}/>
    </g>
    <Words
      class="position"
      text="It’s in spot {gate.spot + 1}, counting from the left"
      area={Area { left: divide, top: 472, right, bottom: 558 }}
    />
    <g class="gauge" transform="translate({(divide + right - format.width()) / 2} 600)">
      <Gauge gate={gate} format={format}/>
    </g>
    <Words
      text="If the tab is there, let them in."
      area={Area { left, top: 1468, right, bottom: 1578 }}
    />
    <Words
      text="But refuse any pass that’s on this gate’s refuse list."
      area={Area { left, top: 1580, right, bottom: 1670 }}
    />
    <Words
      text="A gap, a gray crossed tab or a taped-on tab means no entry."
      area={Area { left, top: 1672, right, bottom: 1757 }}
    />
  </Sheet>
}

view Banner(gate: Gate) {
  <Block area={Area { left, top: 10, right, bottom: 420 }} rx="40" fill={gate.mark.ink.color}/>
  <g class="banner" fill={gate.mark.ink.lettering}>
    <Shape symbol={gate.mark.symbol} left={left + 120} top={55} size={320}/>
    <Words
      text={gate.mark.name}
      area={Area { left: divide, top: 50, right: right - 60, bottom: 380 }}
    />
  </g>
}

// The outline of a pass at its true size. The gate's spot says STOP, which only a pass that has the
// tab can cover. A picture of the tab would show through a gap, and make every pass look right.
// The words name the symbol, since trimming a pass's side would bring another tab to that spot.
view Gauge(gate: Gate, format: Format) {
  tabs = List.filled_by(spot_count, spot => if spot == gate.spot { some(gate.mark) } else { none })
  blank = Pass { wearer: 0, name: "", role: "", format, tabs }
  wanted = cuts.tab_area(gate.spot)

  for spot in 0..format.spots {
    tab = cuts.tab_area(spot)
    <Block area={tab} fill="none" stroke="black" stroke-width="2" stroke-dasharray="3 9"/>
    <Words text="{spot + 1}" area={tab.inset(20, 80)}/>
  }
  <polygon points={points_text(cuts.outline(blank))} fill="white" stroke="black" stroke-width="6"/>
  <Words
    text="In doubt? Lay the pass here, with the clipped corners together. The {gate.mark.symbol.name} tab must cover STOP."
    area={Area { ..cuts.face(format), top: 70, bottom: 310 }}
  />
  <path d="M{wanted.left + tab_width / 2} 595l-60-90h36v-130h48v130h36Z"/>
  <Block class="stop" area={wanted.inset(14, 14)}/>
  <Words text="STOP" area={wanted.inset(22, 22)} fill="white"/>
}
