import widgets/dialog
import ../controls { RoleOptions }
import ../desk
import ../rules/roster { Entry, Extras, Hold, Reject }

const most_shown = 4

// This outlasts the dialog, so closing that by accident loses nothing.
var pasted = ""

pub view PasteDialog(on.close) {
  var shared_role: Int? = none
  var extras = Extras {}

  live role_name: Text? = if @shared_role is some(role) { desk.fair.roles.get(role) } else { none }
  live found = roster.read(@pasted, desk.fair, @role_name)
  live entries = @found.to_add(@extras)
  live repeats = @found.repeat_count(@extras)
  live held = @found.entries.filter(entry => entry.hold is not none and not entry.is_repeat)

  // The lines that couldn't be used stay in the box, to be mended.
  fn add() {
    (newcomers, rejects) = (@entries, @found.rejects)

    // If this tab slept while another took one of these names, she sees that before anyone is
    // added.
    if roster.read(@pasted, desk.newest(), @role_name).to_add(@extras) != newcomers { return }
    desk.change(fair => roster.enroll(edit fair, newcomers))
    @extras = Extras {}
    @pasted = rejects.map(reject => reject.line).join("\n")
    if rejects.is_empty() { on.close() }
  }

  <dialog.AlertDialog aria-label="Add people" on.close={on.close()}>
    <form on.submit={add()}>
      <h2>"Add people"</h2>
      <label>
        "One person on each line"
        <textarea
          rows="4"
          placeholder="Ada Finch, Judge"
          spellcheck="false"
          value={edit @pasted}
        ></textarea>
      </label>
      <label>
        "Their role"
        <select value={edit @shared_role}>
          <option value="">"It’s after each name, or in the last column"</option>
          <RoleOptions/>
        </select>
      </label>
      <Newcomers entries={@entries}/>
      if not @held.is_empty() { <HeldLines entries={@held} extras={edit @extras}/> }
      if @repeats > 0 {
        <label>
          <input type="checkbox" checked={edit @extras.has_repeats}/>
          "Also add {@repeats.with_noun("repeated name", "repeated names")}"
        </label>
      }
      <Rejects rejects={@found.rejects}/>
      <footer>
        // The held lines themselves may be out of sight.
        left_out = @held.count(entry => not entry.is_cleared(@extras))
        if left_out > 0 { <strong>"{left_out} held back"</strong> }
        <button type="button" on.click={on.close()}>"Close"</button>
        <button class="primary" disabled={@entries.is_empty()}>
          "Add {@entries.size.with_noun("person", "people")}"
        </button>
      </footer>
    </form>
  </dialog.AlertDialog>
}

view Newcomers(entries: [Entry]) {
  if entries.is_empty() { return }

  unknown = roster.new_roles(desk.fair, entries)

  <ul class="newcomers">
    for i, entry in entries[..min(entries.size, most_shown)] key i {
      <li><strong>{entry.name}</strong>" as {entry.role}"</li>
    }
    if entries.size > most_shown { <li>"and {entries.size - most_shown} more"</li> }
  </ul>
  if not unknown.is_empty() {
    <p class="notice">
      "New roles start with no zones, so set them in step 2: {unknown.join(", ")}."
    </p>
  }
}

view HeldLines(entries: [Entry], edit extras: Extras) {
  fn choose(entry: Entry, is_chosen: Bool) {
    if is_chosen {
      @extras.held.add(entry.identity())
    } else {
      @extras.held.swap_remove(entry.identity())
    }
  }

  <fieldset class="held">
    <legend>
      "{entries.size.with_noun("line is", "lines are")} held back. Tick any to add as a new person."
    </legend>
    for entry in entries key entry.identity() {
      hold = entry.hold else continue
      <label>
        <input
          type="checkbox"
          checked={entry.is_cleared(@extras)}
          on.change={choose(entry, checked)}
        />
        <span><strong>{entry.name}</strong>" as {entry.role}. {explanation(hold)}"</span>
      </label>
    }
  </fieldset>
}

fn explanation(hold: Hold) -> Text {
  match hold {
    :here_as(roles) => "Already here as {roles.join(" and as ")}."
    :no_longer_listed => "No longer on the list."
    :earlier_in_paste => "Earlier in this paste."
  }
}

view Rejects(rejects: [Reject]) {
  first = rejects.first() else return

  <p class="notice">
    "{rejects.size.with_noun("line", "lines")} will be left here to mend. Start with “{first.line.trim()}”. {first.reason}"
  </p>
}
