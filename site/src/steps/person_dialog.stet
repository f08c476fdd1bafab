import ../controls { Choices, NameDialog, RoleOptions, ZoneToggle, role_problem }
import ../desk
import ../rules/edge { Gate, Spot }
import ../rules/fair { Person }
import ../rules/names

// `person` is as they were when the dialog opened.
pub view PersonDialog(id: Int, person: Person, on.close) {
  var draft = person

  // This has an item for each spot, as the zones were when the dialog opened.
  var barred = desk.fair.edge.slots.map(slot => slot is :open(zone) and zone.barred.has(id))

  // Only what she changes is saved, so that it can't give back what another window has taken away.
  var was_barred = @barred
  var original_gates = desk.fair.edge.gates()
  var other_roles = desk.fair.roles.filter((role, _) => role != person.role)

  // A copy from another device may have someone else under this id.
  live conflict: Text? = match desk.fair.people.get(id) {
    none => "Another window has removed this person. Tap Cancel to see the list."
    some(now) if now.name == person.name => none
    some(_) => "Another window has renamed or replaced this person. Tap Cancel to see the list."
  }

  live specimen = desk.fair.specimen(@draft.role)
  live gates: List<Gate> = desk.fair.edge.gates().filter(gate => @specimen.keeps(gate.spot))

  // Another window may have moved a zone by choosing a narrower pass, and then edited it.
  fn original_spot(gate: Gate) -> Spot {
    if @original_gates.has(gate) { return gate.spot }
    same = @original_gates.first_where(was => was.mark.name == gate.mark.name)
      else @original_gates.first_where(was => was.mark.symbol == gate.mark.symbol)
    same?.spot else gate.spot
  }

  fn save() {
    desk.change(fair => {
      saved = fair.people.get(id) else return
      name = if @draft.name == person.name { saved.name } else { names.tidy(@draft.name) }
      role = if @draft.role == person.role { saved.role } else { @draft.role }
      fair.set_person(id, Person { name, role })
      for gate in fair.edge.gates() {
        spot = original_spot(gate)
        if @barred[spot] != @was_barred[spot] { fair.set_barred(gate.spot, id, @barred[spot]) }
      }
    })
  }

  <NameDialog
    title="Edit person"
    name={edit @draft.name}
    conflict={() => @conflict}
    problem={() => role_problem(@draft.role, @other_roles) else names.problem(@draft.name, :person)}
    can_remove={true}
    on.save={save()}
    on.remove={desk.change(fair => fair.remove_person(id))}
    on.close={on.close()}
  >
    <label>"Role" <select value={edit @draft.role}><RoleOptions/></select></label>
    if @gates.is_empty() {
      <p>"This role has no zones yet."</p>
    } else {
      <Choices label="Tap a zone to withdraw it from this person" class="zone-toggles">
        for gate in @gates {
          spot = original_spot(gate)
          <ZoneToggle
            mark={gate.mark}
            is_allowed={not @barred[spot]}
            on.click={@barred[spot] = not @barred[spot]}
          />
        }
      </Choices>
    }
  </NameDialog>
}
