// The controls that several steps share.
import icons { Icon }
import widgets/dialog
import ./desk
import ./drawings/shapes { Swatch }
import ./rules/marks { Mark }
import ./rules/openings

pub view Heading(title: Str, children: view()) {
  <hgroup><h2>{title}</h2><p>children()</p></hgroup>
}

pub view ListsNeeded() {
  gates = desk.needed_lists.map(list => list.gate.mark.name)

  if not gates.is_empty() {
    <p class="notice problem lists-needed" role="status">
      "{gates.size.with_noun("gate needs", "gates need")} a new refuse list: {gates.join(", ")}."
    </p>
  }
}

pub view CardsInDoubt() {
  // Thousands of passes share a few sets of tabs, so one of each will do.
  live kinds = Map.of(desk.fair.worn, paper => (paper.tabs, paper)).values()

  for gate in desk.fair.edge.gates() {
    old_spots = openings.old_spots(desk.fair.edge, @kinds, gate.spot)
    if old_spots.is_empty() { continue }
    places = old_spots.map(spot => "spot {spot + 1}").join(" or ")
    <p class="notice problem cards-in-doubt" role="status">
      "{gate.mark.name} is in spot {gate.spot + 1}, but a pass has its tab in {places}. Replace its gate card if it shows the old spot."
    </p>
  }
}

// A row of buttons that each have `aria-pressed`.
pub view Choices(label: Str, children: view(), ...div) {
  <fieldset>
    <legend>{label}</legend>
    <div class="choices" ...>children()</div>
  </fieldset>
}

// A dialog that names something. `conflict` says what another window has done to that thing (see
// conflicts.stet), and blocks both saving and removing it. `problem` is shown once a save has been
// tried, and blocks it. Both are asked again at each tap, once this window has caught up.
pub view NameDialog(
  title: Str,
  edit name: Text,
  conflict: fn() -> Text?,
  problem: fn() -> Text?,
  can_remove: Bool,
  children: view(),
  on.save,
  on.remove,
  on.close,
) {
  var has_tried = false
  live objection: Text? = conflict() else if @has_tried { problem() } else { none }

  fn submit() {
    @has_tried = true
    desk.catch_up()
    if @objection is not none { return Window.focus("name") }
    on.save()
    on.close()
  }

  fn remove() {
    desk.catch_up()
    if conflict() is not none { return Window.focus("name") }
    on.remove()
    on.close()
  }

  <dialog.AlertDialog aria-label={title} on.close={on.close()}>
    <form on.submit={submit()}>
      <h2>{title}</h2>
      <label>"Name" <input id="name" autocomplete="off" value={edit @name}/></label>
      if @objection is some(words) {
        <p class="notice problem" role="alert">{words}</p>
      }
      children()
      <footer>
        if can_remove {
          <button type="button" class="remove" on.click={remove()}>"Remove"</button>
        }
        <button type="button" on.click={on.close()}>"Cancel"</button>
        <button class="primary">"Save"</button>
      </footer>
    </form>
  </dialog.AlertDialog>
}

// Whether someone may enter a zone. It says so by an icon too, since colors wash out in the sun.
pub view ZoneToggle(mark: Mark, is_allowed: Bool, ...button) {
  <button type="button" class="zone-toggle" aria-pressed={is_allowed} ...>
    <Swatch mark={mark}/>
    <span>{mark.name}</span>
    <Icon name={if is_allowed { icons.check } else { icons.scissors }}/>
  </button>
}

pub view RoleOptions(except: Int? = none) {
  for role, name in desk.fair.roles key role {
    if role != except { <option value="{role}">{name}</option> }
  }
}
