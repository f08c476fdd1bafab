// The sheets that are printed. The same elements are the preview, so the two can't disagree.
import ../rules/cuts { Area }
import ../rules/layout { Layout }
import ../rules/pass { Pass }
import ../rules/sheets { footer_top, sheet_height, sheet_width }
import ./pass_art { UncutPass }
import ./shapes { Words }

const inch = 254

pub view Paper(caption: Str, children: view()) {
  <div class="paper">
    <svg viewBox="0 0 {sheet_width} {sheet_height}" role="img" aria-label={caption}>children()</svg>
  </div>
}

// Its ruler shows whether a printer has scaled it.
pub view Sheet(caption: Str, children: view()) {
  <Paper caption={caption}>
    children()
    <g class="ruler" stroke="black" stroke-width="2">
      for i in 0..5 {
        <rect
          x={30 + i * inch}
          y={footer_top}
          width={inch}
          height="20"
          fill={if i % 2 == 0 { "black" } else { "white" }}
        />
      }
    </g>
    <Words
      text="This bar must be 127 mm (5 in) long. If it isn’t, print again at 100%."
      area={Area { left: 30, top: footer_top + 28, right: 1300, bottom: sheet_height }}
      align={:left}
    />
    <Words
      text={caption}
      area={Area {
        left: 1360,
        top: footer_top + 28,
        right: sheet_width - 30,
        bottom: sheet_height,
      }}
      align={:right}
    />
  </Paper>
}

pub view CuttingSheet(passes: [Pass], title: Str, layout: Layout, caption: Str) {
  <Sheet caption={caption}>
    for index, pass in passes key pass.wearer {
      area = sheets.place(pass.format, index)
      <UncutPass
        pass={pass}
        title={title}
        layout={layout}
        transform="translate({area.left} {area.top})"
      />
    }
    <Words
      class="one-side"
      text="Print on one side only."
      area={Area {
        left: 1360,
        top: footer_top - 14,
        right: sheet_width - 30,
        bottom: footer_top + 28,
      }}
      align={:right}
    />
  </Sheet>
}
