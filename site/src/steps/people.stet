import fields
import icons { Icon }
import extra/data_table
import ../controls { Heading }
import ../desk
import ../drawings/shapes { Swatch }
import ../rules/fair { Person }
import ./paste_dialog { PasteDialog }
import ./person_dialog { PersonDialog }

pub data Row { id: Int, name: Text, role: Text }
pub Row is fields.Fields

pub view People() {
  var is_pasting = false
  var editing: (Int, Person)? = none

  live rows = desk.passes.map(pass => Row { id: pass.wearer, name: pass.name, role: pass.role })
  live columns = [
    data_table.column("name", "Name", cell_class: "wrap"),
    data_table.column("role", "Role", cell_class: "wrap"),
    data_table.column("tabs", "Tabs", has_data: false),
    data_table.actions_column("Edit", width: 130),
  ]
  live table = data_table.table(@rows, row => "{row.id}", @columns)

  <section class="work people">
    <header>
      <Heading title="Paste in your people">
        "The list has {@rows.size.with_noun("person", "people")}. Edit someone to withdraw a zone from them alone."
      </Heading>
      <button class="primary" on.click={@is_pasting = true}>
        <Icon name={icons.clipboard_paste}/>"Add people"
      </button>
    </header>
    <data_table.Search table={@table} label="Find a name or a role"/>
    <data_table.Table
      table={@table}
      label="People"
      empty="Nobody is here yet. Tap Add people, and paste your list."
    >
      view cell(row, field) {
        match field {
          "name" => <strong>{row.name}</strong>
          "role" => "{row.role}"
          "tabs" => <TabStrip id={row.id}/>
          else => <button
            aria-label="Edit {row.name}"
            on.click={@editing = desk.fair.people.get(row.id).map(person => (row.id, person))}
          >
            <Icon name={icons.pencil}/>"Edit"
          </button>
        }
      }
    </data_table.Table>
    <data_table.Footer table={@table}/>
  </section>
  if @is_pasting { <PasteDialog on.close={@is_pasting = false}/> }
  if @editing is some((id, person)) {
    <PersonDialog key={id} id={id} person={person} on.close={@editing = none}/>
  }
}

// The edge of someone's pass, in small.
view TabStrip(id: Int) {
  pass = desk.fair.pass_for(id) else return

  <div class="tab-strip" role="img" aria-label={pass.zones_text()}>
    for spot in 0..pass.format.spots {
      <span>
        if pass.tabs[spot] is some(mark) { <Swatch mark={mark}/> }
      </span>
    }
  </div>
}
