import ../conflicts
import ../controls { Choices, NameDialog }
import ../desk
import ../drawings/shapes { Swatch }
import ../rules/edge { Spot }
import ../rules/marks { Ink, Mark, Symbol }
import ../rules/names
import ../rules/symbol_choice

// Changes the zone in a spot, or adds one if it's spare.
pub view ZoneDialog(spot: Spot, on.close) {
  var before = desk.fair
  var draft = desk.fair.edge.slots[spot].mark() else symbol_choice.suggested_mark(desk.fair, spot)

  live zone = desk.fair.edge.zone(spot)
  live taken = desk.fair.edge.gates().filter(gate => gate.spot != spot).map(gate => gate.mark.name)
  live symbols = symbol_choice.offered(desk.fair, spot)
  live conflict = conflicts.with_spot(@before, spot)

  live problem: Text? = if not @symbols.has(@draft.symbol) {
    "Another window has taken that symbol. Choose another."
  } else {
    names.problem(@draft.name, :zone, taken: @taken)
  }

  fn save() {
    mark = Mark { ..@draft, name: names.tidy(@draft.name) }
    desk.change(fair => if @before.edge.zone(spot) is none {
      fair.add_zone(spot, mark)
    } else {
      fair.set_mark(spot, mark)
    })
  }

  <NameDialog
    title="Zone in spot {spot + 1}"
    name={edit @draft.name}
    conflict={() => @conflict}
    problem={() => @problem}
    can_remove={@zone is not none and @conflict is none}
    on.save={save()}
    on.remove={desk.change(fair => fair.remove_zone(spot))}
    on.close={on.close()}
  >
    if @zone?.is_printed == true {
      <p class="notice">
        "This tab has been printed, so any change means reprinting its passes and its card. For a different place, remove this zone and add another. Removing it forgets its withdrawals."
      </p>
    }
    <Choices label="Symbol" class="swatches">
      for symbol in @symbols {
        <button
          type="button"
          aria-label={symbol.label}
          aria-pressed={symbol == @draft.symbol}
          on.click={@draft.symbol = symbol}
        >
          <Swatch mark={Mark { ..@draft, symbol }}/>
        </button>
      }
    </Choices>
    <Choices label="Color" class="swatches">
      for ink in Ink.all {
        <button
          type="button"
          aria-label={ink.label}
          aria-pressed={ink == @draft.ink}
          on.click={@draft.ink = ink}
        >
          <Swatch mark={Mark { ..@draft, ink }}/>
        </button>
      }
    </Choices>
  </NameDialog>
}
