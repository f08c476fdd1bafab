import ../conflicts
import ../controls { Choices, NameDialog, RoleOptions, ZoneToggle }
import ../desk
import ../rules/edge { Gate, Spot }
import ../rules/fair { Person }
import ../rules/names

// `person` is as they were when the dialog opened.
pub view PersonDialog(id: Int, person: Person, on.close) {
  var before = desk.fair
  var draft = person

  // The zones that she has withdrawn or given back, by their spots in `before`.
  var toggled = Set<Spot>()

  live specimen = desk.fair.specimen(@draft.role)
  live gates: List<Gate> = desk.fair.edge.gates().filter(gate => @specimen.keeps(gate.spot))

  fn problem() -> Text? {
    conflicts.with_given_role(@before, @draft.role, kept: person.role)
      else names.problem(@draft.name, :person)
  }

  fn is_barred(spot: Spot) -> Bool {
    was_barred = @before.edge.slots[spot] is :open(zone) and zone.barred.has(id)
    was_barred != @toggled.has(spot)
  }

  fn toggle(spot: Spot) {
    if @toggled.has(spot) { @toggled.swap_remove(spot) } else { @toggled.add(spot) }
  }

  // Only what she has changed is saved, so that it can't give back what another window has taken
  // away.
  fn save() {
    desk.change(fair => {
      saved = fair.people.get(id) else return
      name = if @draft.name == person.name { saved.name } else { names.tidy(@draft.name) }
      role = if @draft.role == person.role { saved.role } else { @draft.role }
      fair.set_person(id, Person { name, role })
      for gate in fair.edge.gates() {
        spot = conflicts.spot_before(@before, gate)
        if @toggled.has(spot) { fair.set_barred(gate.spot, id, is_barred(spot)) }
      }
    })
  }

  <NameDialog
    title="Edit person"
    name={edit @draft.name}
    conflict={() => conflicts.with_person(@before, id)}
    problem={problem}
    can_remove={true}
    on.save={save()}
    on.remove={desk.change(fair => fair.remove_person(id))}
    on.close={on.close()}
  >
    <label>"Role" <select value={edit @draft.role}><RoleOptions/></select></label>
    if @gates.is_empty() {
      <p>"This role has no zones yet."</p>
    } else {
      <Choices label="Tap a zone to withdraw it from this person" class="zone-toggles">
        for gate in @gates {
          spot = conflicts.spot_before(@before, gate)
          <ZoneToggle mark={gate.mark} is_allowed={not is_barred(spot)} on.click={toggle(spot)}/>
        }
      </Choices>
    }
  </NameDialog>
}
