// The list of lost passes that hangs beside a gate's card.
import ../rules/cuts { Area }
import ../rules/list_pages { Row, rows_top }
import ../rules/marks { Mark }
import ../rules/refusals { RefuseList }
import ../rules/sheets { sheet_height, sheet_width }
import ./shapes { Block, Lines, Shape, Words }
import ./sheet { Paper }

const left = 30
const right = sheet_width - 30

pub view RefusePages(list: RefuseList, title: Str, printed_at: Str) {
  pages = list_pages.pages(list.entries)

  for index, rows in pages key index {
    place = "Page {index + 1} of {pages.size}"
    <Paper caption="Refuse list for {list.gate.mark.name}. {place}">
      <Banner mark={list.gate.mark} place={place} printed_at={printed_at}/>
      if rows.is_empty() {
        <Words
          class="all-clear"
          text="This refuse list is empty. There are no passes to refuse."
          area={Area { left, top: 800, right, bottom: 910 }}
        />
      } else {
        <Words
          text="Refuse a pass whose number, name and role match a line, even if it has the tab."
          area={Area { left, top: 260, right, bottom: rows_top - 20 }}
        />
      }
      for row in rows key row.top { <Refusal row={row}/> }
      <Words
        text="{title} refuse list. Throw away any older one."
        area={Area { left, top: sheet_height - 50, right, bottom: sheet_height }}
        align={:right}
      />
    </Paper>
  }
}

view Banner(mark: Mark, place: Str, printed_at: Str) {
  corner = Area { left: 1670, top: 35, right: right - 40, bottom: 125 }

  <Block area={Area { left, top: 10, right, bottom: 240 }} rx="40" fill={mark.ink.color}/>
  <g class="banner" fill={mark.ink.lettering}>
    <Shape symbol={mark.symbol} left={left + 50} top={35} size={180}/>
    <Words
      class="gate"
      text={mark.name}
      area={Area { left: 320, top: 35, right: 1620, bottom: 215 }}
      align={:left}
    />
    <Words class="place" text={place} area={corner} align={:right}/>
    <Words
      class="time"
      text={printed_at}
      area={Area { ..corner, top: 131, bottom: 215 }}
      align={:right}
    />
  </g>
}

view Refusal(row: Row) {
  <g class="refusal">
    <Lines lines={row.number}/>
    <Lines lines={row.name}/>
    <Lines lines={row.role}/>
    <path d="M{left} {row.bottom}H{right}" stroke="black" stroke-width="2"/>
  </g>
}
