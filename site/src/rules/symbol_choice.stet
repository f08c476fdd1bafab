// Which symbols a zone is offered. From a few paces a steward goes by the symbol, so it mustn't be
// one that any other tab has.
import ./edge { Spot, spot_count }
import ./fair { Fair }
import ./marks { Ink, Mark, Symbol }

pub fn offered(fair: Fair, spot: Spot) -> List<Symbol> {
  own = fair.edge.slots[spot].mark()?.symbol
  unused = Symbol.all.filter(symbol => symbol == own or not fair.edge.uses_symbol(symbol))
  unworn = unused.filter(symbol => symbol == own or not is_worn_elsewhere(fair, symbol, spot))

  // If old passes have used up every symbol, the spot still tells the tabs apart.
  if unworn.is_empty() { unused } else { unworn }
}

// A zone's old symbol is worn until those passes have been collected.
fn is_worn_elsewhere(fair: Fair, symbol: Symbol, spot: Spot) -> Bool {
  for other in 0..spot_count {
    if other != spot and fair.worn.any(paper => paper.tabs[other]?.symbol == symbol) { return true }
  }

  false
}

pub fn suggested_mark(fair: Fair, spot: Spot) -> Mark {
  Mark {
    name: "",
    symbol: offered(fair, spot).first() else panic("there are more symbols than spots"),
    ink: Ink.all.first_where(ink => fair.edge.slots.all(slot => slot.mark()?.ink != ink))
      else :black,
  }
}
