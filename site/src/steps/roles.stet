import icons { Icon }
import ../conflicts
import ../controls { Heading, NameDialog, RoleOptions, ZoneToggle }
import ../desk
import ../drawings/pass_art { PassPicture }
import ../rules/names

pub view Roles() {
  var is_adding = false
  var editing: Int? = none

  <section class="work">
    <header>
      <Heading title="Choose where each role may go">
        "Tap a zone to keep its tab or to cut it away."
      </Heading>
      <button class="primary" on.click={@is_adding = true}>
        <Icon name={icons.plus}/>"Add a role"
      </button>
    </header>
    if desk.fair.roles.is_empty() {
      <p class="notice">
        "There are no roles yet. Add one here, or paste in your people with their roles."
      </p>
    }
    for role, name in desk.fair.roles key role {
      <RoleCard role={role} name={name} on.edit={@editing = role}/>
    }
  </section>
  if @is_adding { <RoleDialog role={none} on.close={@is_adding = false}/> }
  if @editing is some(role) {
    <RoleDialog key={role} role={role} on.close={@editing = none}/>
  }
}

view RoleCard(role: Int, name: Str, on.edit) {
  live specimen = desk.fair.specimen(role)
  live gates = desk.fair.edge.gates()

  <article class="pass-card">
    <figure>
      <PassPicture pass={@specimen} title={desk.fair.title} layout={desk.fair.layout}/>
    </figure>
    <div class="work">
      <header>
        <hgroup>
          <h3>{name}</h3><p>{desk.fair.headcount(role).with_noun("person", "people")}</p>
        </hgroup>
        <button aria-label="Edit {name}" on.click={on.edit()}>
          <Icon name={icons.pencil}/>"Edit"
        </button>
      </header>
      if @gates.is_empty() { <p>"Name some zones in step 1, and they’ll show here."</p> }
      <div class="zone-toggles">
        for gate in @gates {
          is_allowed = @specimen.keeps(gate.spot)
          <ZoneToggle
            aria-label="{name} in {gate.mark.name}"
            mark={gate.mark}
            is_allowed={is_allowed}
            on.click={desk.change(fair => fair.set_admitted(gate.spot, role, not is_allowed))}
          />
        }
      </div>
    </div>
  </article>
}

// Changes a role, or adds one if `role` is none.
view RoleDialog(role: Int?, on.close) {
  var before = desk.fair
  var name: Text = if role is some(id) { desk.fair.roles.get(id) else "" } else { "" }
  var heir: Int? = none

  live taken = desk.fair.roles.filter((id, _) => id != role).values()
  live is_in_use = role is some(id) and desk.fair.headcount(id) > 0

  fn problem() -> Text? {
    if @heir is some(heir) and conflicts.with_given_role(@before, heir) is some(words) {
      return words
    }

    names.problem(@name, :role, taken: @taken)
  }

  fn save() {
    desk.change(fair => match (role, @heir) {
      (none, _) => _ = fair.add_role(names.tidy(@name))
      (some(id), none) => fair.rename_role(id, names.tidy(@name))
      (some(id), some(other)) => fair.merge_role(id, other)
    })
  }

  <NameDialog
    title={if role is none { "New role" } else { "Edit role" }}
    name={edit @name}
    conflict={() => conflicts.with_role(@before, try role)}
    problem={problem}
    can_remove={role is not none and not @is_in_use}
    on.save={save()}
    on.remove={if role is some(id) { desk.change(fair => fair.remove_role(id)) }}
    on.close={on.close()}
  >
    if @is_in_use {
      <label>
        "To remove this role, move its people to another"
        <select value={edit @heir}>
          <option value="">"Keep this role"</option>
          <RoleOptions except={role}/>
        </select>
      </label>
    }
  </NameDialog>
}
