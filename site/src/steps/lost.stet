// The part of the Snip step where passes are reported lost, and handed in.
import fields
import extra/data_table
import ../controls { Heading }
import ../desk
import ../rules/pass { Pass }
import ./pass_lists { is_found, short_list_size }

// `at` is the pass's place in the list that the table was given.
pub data Row { at: Int, number: Int?, name: Text, role: Text }
pub Row is fields.Fields

fn report(paper: Pass) {
  desk.change(fair => fair.note_lost(paper))
  pass_lists.rest_buttons()
}

pub view ReportButton(paper: Pass) {
  <button
    aria-label="Report lost: {paper.description()}"
    disabled={pass_lists.rest_buttons.running}
    on.click={report(paper)}
  >
    "Report lost"
  </button>
}

pub view PassFinder() {
  var search = ""
  live found: List<Pass> = if @search.is_blank() {
    []
  } else {
    desk.fair.worn.filter(paper => is_found(paper, @search))
  }

  <section class="work part finder">
    <Heading title="Report a lost pass">
      "Its gates can then refuse it, once they have their new lists."
    </Heading>
    <label>"Find a pass by name or number" <input type="search" value={edit @search}/></label>
    if not @found.is_empty() {
      <PassTable passes={@found} label="Passes found">
        view control(paper) {
          if paper.is_lost { <strong>"Lost"</strong> } else { <ReportButton paper={paper}/> }
        }
      </PassTable>
    } else if not @search.is_blank() {
      <p role="status">"No recorded pass has that name or number."</p>
    }
  </section>
}

// `left` is how many passes like it were still on the record afterward.
data HandedIn { paper: Pass, left: Int }

fn count_reported_with(paper: Pass) -> Int {
  desk.fair.worn.count(other => other.is_reported_with(paper))
}

pub view LostPasses() {
  var search = ""
  var handed_in: HandedIn? = none
  live found = desk.lost.filter(paper => is_found(paper, @search))

  fn hand_in(paper: Pass) {
    desk.change(fair => {
      if not fair.worn.has(paper) { return }
      @handed_in = HandedIn { paper, left: count_reported_with(paper) - 1 }
      fair.note_handed_in(paper)
    })

    Window.focus("destroy")
    pass_lists.rest_buttons()
  }

  // This goes if Undo puts the pass back.
  if @handed_in is some(last) and count_reported_with(last.paper) == last.left {
    <p id="destroy" class="notice problem" role="status" tabindex="-1">
      "Destroy the pass that was handed in: {last.paper.description()}. It’s off the record."
    </p>
  }
  if not desk.lost.is_empty() {
    <section class="work part lost">
      <Heading title="Lost passes">
        "{desk.lost.size.with_noun("pass is", "passes are")} lost. Only tap Handed in once you’re holding the pass."
      </Heading>
      if desk.lost.size > short_list_size or not @search.is_empty() {
        <label>"Search the lost passes" <input type="search" value={edit @search}/></label>
      }
      <PassTable passes={@found} label="Lost passes">
        view control(paper) {
          <button
            aria-label="Handed in: {paper.description()}"
            disabled={pass_lists.rest_buttons.running}
            on.click={hand_in(paper)}
          >
            "Handed in"
          </button>
        }
      </PassTable>
    </section>
  }
}

view PassTable(passes: [Pass], label: Str, control: view(Pass)) {
  live rows = List.filled_by(passes.size, at => {
    Row { at, number: passes[at].number, name: passes[at].name, role: passes[at].role }
  })

  live columns = [
    data_table.column("number", "Number"),
    data_table.column("name", "Name", cell_class: "wrap"),
    data_table.column("role", "Role", cell_class: "wrap"),
    data_table.column("tabs", "Tabs", cell_class: "wrap", has_data: false),
    data_table.actions_column("Action", width: 180),
  ]
  live table = data_table.table(@rows, row => "{row.at}", @columns, default_sort: "number")

  <data_table.Table table={@table} label={label} empty="None has that name or number.">
    view cell(row, field) {
      paper = passes.get(row.at) else return
      match field {
        "number" => <strong>{pass.number_text(paper.number)}</strong>
        "name" => <strong>{paper.name}</strong>
        "role" => "{paper.role}"
        "tabs" => "{paper.zones_text()}"
        else => control(paper)
      }
    }
  </data_table.Table>
  if @table.page_count > 1 {
    <data_table.Footer table={@table} label="Pages of {label}"/>
  }
}
