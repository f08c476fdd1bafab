// Printing gate cards. They aren't recorded, so no question follows.
import ../../desk
import ../../drawings/gate_card { GateCard }

pub fn sheet_count() -> Int { desk.fair.edge.gates().size }

pub view Papers() {
  for gate in desk.fair.edge.gates() {
    <GateCard
      gate={gate}
      title={desk.fair.title}
      format={desk.fair.format}
      place={desk.fair.layout.symbols}
    />
  }
}
