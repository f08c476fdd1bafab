import icons { Icon }
import ../controls { Choices, Heading }
import ../desk
import ../drawings/shapes { Block }
import ../preview { Preview }
import ../rules/layout { Align, Layout, Part, SymbolPlace }
import ../rules/pass { pass_height }

const nudge = 20

// `scale` is how far across the pass one pixel goes. Nothing is saved until the drag is let go.
data Drag { part: Part, pointer: Int, start_y: F64, scale: F64, distance: Int = 0 }

var chosen = Part.name

pub view Arrange() {
  <div class="beside-preview">
    <section class="work">
      <Heading title="Arrange the pass">
        "Drag the name and the role up or down, or use the buttons. Long names shrink or wrap to stay clear of the cuts."
      </Heading>
      <PartControls/>
      <Choices label="Tab symbols">
        for place in SymbolPlace.all {
          <button
            aria-pressed={place == desk.fair.layout.symbols}
            on.click={desk.change(fair => fair.layout.symbols = place)}
          >
            {place.label}
          </button>
        }
      </Choices>
      <Choices label="Whole pass">
        <button
          aria-pressed={desk.fair.layout.has_ribbon}
          on.click={desk.change(fair => fair.layout.has_ribbon = not fair.layout.has_ribbon)}
        >
          "Role on a ribbon"
        </button>
        <button on.click={desk.change(fair => fair.layout.swap())}>
          <Icon name={icons.arrow_up_down}/>"Swap lines"
        </button>
        <button on.click={desk.change(fair => fair.layout = Layout())}>"Reset"</button>
      </Choices>
    </section>
    <DraggablePass/>
  </div>
}

view PartControls() {
  <Choices label="Line to change">
    for part in Part.all {
      <button aria-pressed={part == @chosen} on.click={@chosen = part}>{part.label}</button>
    }
  </Choices>
  <Choices label="{@chosen.label}’s place and size">
    <button on.click={desk.change(fair => fair.layout.move(@chosen, -nudge))}>
      <Icon name={icons.arrow_up}/>"Up"
    </button>
    <button on.click={desk.change(fair => fair.layout.move(@chosen, nudge))}>
      <Icon name={icons.arrow_down}/>"Down"
    </button>
    <button on.click={desk.change(fair => fair.layout.grow(@chosen, -nudge))}>
      <Icon name={icons.minus}/>"Shorter"
    </button>
    <button on.click={desk.change(fair => fair.layout.grow(@chosen, nudge))}>
      <Icon name={icons.plus}/>"Taller"
    </button>
  </Choices>
  <Choices label="{@chosen.label}’s alignment">
    for align in Align.all {
      <button
        aria-pressed={align == desk.fair.layout.band(@chosen).align}
        on.click={desk.change(fair => fair.layout.align(@chosen, align))}
      >
        {align.label}
      </button>
    }
  </Choices>
}

fn dragged(take layout: Layout, drag: Drag?) -> Layout {
  if drag is some(held) { layout.move(held.part, held.distance) }
  layout
}

view DraggablePass() {
  var drag: Drag? = none
  live shown = dragged(desk.fair.layout, @drag)

  fn grab(part: Part, event: PointerEvent) {
    if @drag is not none or event.button != 0 { return }
    @chosen = part
    scale = F64(@shown.band(part).height) / event.height
    @drag = Drag { part, pointer: event.id, start_y: event.client_y, scale }
  }

  fn follow(event: PointerEvent) {
    if edit @drag is some(held) and held.pointer == event.id {
      distance = (event.client_y - held.start_y) * held.scale
      held.distance = distance.to_int_clamped(-pass_height, pass_height)
    }
  }

  fn release(event: PointerEvent) {
    if @drag?.pointer != event.id { return }
    desk.change(fair => fair.layout = @shown)
    @drag = none
  }

  <Preview layout={@shown} class="draggable">
    for part in Part.all {
      <Block
        class="grip grip-{part.name}"
        class.chosen={part == @chosen}
        area={@shown.area(part, desk.fair.format).inset(-20, 0)}
        on.pointerdown={grab(part, event)}
        on.pointermove={follow(event)}
        on.pointerup={release(event)}
        on.pointercancel={@drag = none}
      />
    }
  </Preview>
}
