// Which lost passes each gate has to refuse, and which gates need a new list of them.
import ./edge { Edge, Gate, Spot, spot_count }
import ./fair { Fair }
import ./openings { opens }
import ./pass { Number, Pass }

// One line of a refuse list.
pub data Entry { number: Number?, name: Text, role: Text }

// Once a copy has been opened, there's no telling which side's list is hanging at a gate.
pub type LastList = printed(List<Entry>) | unknown

pub data RefuseList { gate: Gate, entries: List<Entry> }

// Whether a pass is lost, opens this gate, and is what this line describes.
spec fn calls_for(edge: Edge, paper: Pass, gate_spot: Spot, entry: Entry) -> Bool {
  paper.is_lost
    and (any tab_spot in 0..spot_count { opens(edge, paper, tab_spot, gate_spot) })
    and (paper.number, paper.name, paper.role) == (entry.number, entry.name, entry.role)
}

pub fn entries(fair: Fair, gate_spot: Spot) -> List<Entry> {
  // It has exactly the lost passes that open it. Unnumbered ones that are alike share a line.
  claim every entry: Entry {
    passes = fair.worn.count(paper => calls_for(fair.edge, paper, gate_spot, entry))
    result.count(it => it == entry) == if entry.number is none { min(passes, 1) } else { passes }
  }

  // They're in order of number, and those with none come last.
  claim every i in 1..result.size {
    if result[i].number is some(later) {
      result[i - 1].number is some(earlier) and earlier <= later
    }
  }

  var found = List<Entry>()
  for paper in fair.worn {
    if not (paper.is_lost and openings.gets_through(fair.edge, paper, gate_spot)) { continue }
    entry = Entry { number: paper.number, name: paper.name, role: paper.role }
    if entry.number is not none or not found.has(entry) { found.push(entry) }
  }

  // Ties are broken too, so that the same entries always make the same list.
  found.sort_by(
    entry => (entry.number is none, entry.number else 0, entry.name[..], entry.role[..])
  )
  found
}

pub fn all(fair: Fair) -> List<RefuseList> {
  claim result.map(list => list.gate) == fair.edge.gates()
  claim every list in result { list.entries == entries(fair, list.gate.spot) }

  fair.edge.gates().map(gate => RefuseList { gate, entries: entries(fair, gate.spot) })
}

pub fn needed(fair: Fair) -> List<RefuseList> {
  // A gate needs a new list unless its last one is known to have just its entries.
  claim every list: RefuseList {
    is_up_to_date = match fair.last_lists.get(list.gate.spot) {
      none => list.entries.is_empty()
      some(:printed(last)) => last == list.entries
      some(:unknown) => false
    }

    result.has(list) == (all(fair).has(list) and not is_up_to_date)
  }

  all(fair).filter(list => {
    (fair.last_lists.get(list.gate.spot) else LastList.printed([])) != :printed(list.entries)
  })
}

// She's told of every gate that a lost pass could get through.
pub proof fn no_lost_pass_gets_by(fair: Fair, paper: Pass, tab_spot: Spot, gate: Gate) {
  require fair.worn.has(paper) and paper.is_lost and opens(fair.edge, paper, tab_spot, gate.spot)
  require fair.edge.gates().has(gate)

  spec entry = Entry { number: paper.number, name: paper.name, role: paper.role }
  spec told = needed(fair)
  claim (fair.last_lists.get(gate.spot) is some(:printed(last)) and last.has(entry))
    or any list in told { list.gate == gate and list.entries.has(entry) }

  prove entries(fair, gate.spot).count(it => it == entry) > 0
}
