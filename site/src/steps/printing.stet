import icons { Icon }
import locale
import text_search
import widgets/combobox
import ../drawings/gate_card { GateCard }
import ../controls { CardsInDoubt, Heading, ListsNeeded }
import ../desk
import ../drawings/refuse_list { RefusePages }
import ../drawings/sheet { CuttingSheet }
import ../rules/chores
import ../rules/list_pages
import ../rules/numbering
import ../rules/pass { Pass }
import ../rules/refusals { RefuseList }
import ../rules/sheets
import ../rules/tries { Tries }

const most_suggestions = 30

table Job   | label: Str         | when_empty: Str {
  waiting   | "New and changed"  | "Nobody is waiting for a pass."
  everyone  | "Everyone"         | "Add some people in step 3 first."
  picked    | "Pick people"      | "Pick whose passes to print."
  cards     | "Gate cards"       | "Name some zones in step 1 first."
  new_lists | "New refuse lists" | "Every gate’s refuse list is up to date."
  all_lists | "All refuse lists" | "Name some zones in step 1 first."
}

// A print of passes, and what she had chosen for it. Its people stay on the sheets until she says
// how it went, since a tablet may still be printing from the page. If she chooses something else to
// print instead, its passes stay worn.
data Sent { job: Job, picked: List<Int>, tries: Tries, has_earlier_try: Bool, edition: Int }

// This outlasts the step, so that she can go and mend something before she answers.
var last_sent: Sent? = none

// Once the record has been replaced, a pass that looks like one of these may be another print's.
live unanswered: Sent? = if @last_sent?.edition == desk.edition { @last_sent } else { none }
live tries: Tries = @unanswered?.tries else Tries()

pub view Printing() {
  var job: Job = @unanswered?.job else :waiting
  var picked: List<Int> = @unanswered?.picked else []

  // These are the lists of the last print, as they were then. They only count once she confirms it.
  var lists_sent: List<RefuseList> = []
  var time_on_lists = Clock.now()

  live tried = Set.of(@tries.papers.map(paper => paper.wearer))
  live wanted = desk.passes.filter(due => match @job {
    :waiting => @tried.has(due.wearer) or chores.needs_printing(desk.fair, due)
    :everyone => true
    :picked => @picked.has(due.wearer)
    :cards | :new_lists | :all_lists => false
  })

  live batch = numbering.numbered(desk.fair, @wanted, @tries.papers)
  live lists: List<RefuseList> = match @job {
    :new_lists => desk.needed_lists
    :all_lists => refusals.all(desk.fair)
    else => []
  }

  live sheet_count = match @job {
    :cards => desk.fair.edge.gates().size
    :new_lists | :all_lists => @lists.sum(list => list_pages.pages(list.entries).size)
    else => @batch.size.ceil_div(sheets.capacity(desk.fair.format))
  }

  // A browser never says whether it printed, so the safe guess is that these are now being worn.
  // Until she has answered, printing a pass again is another try at the same copy.
  fn note_printed(is_new_try: Bool) {
    if @job is :new_lists | :all_lists { return send_lists() }
    if @batch.is_empty() { return }

    // If this tab has slept, the sheets are drawn again before they print. They then have whoever
    // she saw on them, and whoever is wanted now.
    var wearers = Set.of(@wanted.map(due => due.wearer))
    desk.change_for_good(fair => {
      wearers.extend(@wanted.map(due => due.wearer))
      var sent = Sent {
        job: @job,
        picked: @picked,
        tries: @tries,
        has_earlier_try: @unanswered is some(last) and (is_new_try or last.has_earlier_try),
        edition: desk.edition,
      }

      sent.tries.add(edit fair, wearers)
      @last_sent = sent
    })
  }

  fn send_lists() {
    _ = desk.newest()
    @time_on_lists = Clock.now()
    if not @lists.is_empty() { @lists_sent = @lists }
  }

  fn confirm_lists() {
    desk.change_for_good(
      fair => for list in @lists_sent { fair.note_listed(list.gate.spot, list.entries) }
    )
    @lists_sent = []
  }

  // The browser may or may not announce this print too. What it announces while this is running
  // isn't another try.
  action print() {
    restart if running

    note_printed(is_new_try: true)
    Window.print()
    await sleep(2s)
  }

  fn take_back() {
    desk.change_for_good(fair => @tries.scrap(edit fair))
    @last_sent = none
  }

  fn choose(job: Job, picked: List<Int>) {
    if (job, picked) == (@job, @picked) { return }
    (@job, @picked, @last_sent, @lists_sent) = (job, picked, none, [])
  }

  // The browser's own Print command counts too.
  task hear_printing {
    loop {
      await Window.wait_for(["beforeprint"])
      note_printed(is_new_try: not print.running)
    }
  }

  <section class="work">
    <header>
      <Heading title="Print and cut">
        "Use A4 or Letter card, at 100%. Print on one side only. "
        if @job is :cards {
          "Hang one at each gate."
        } else if @job is :new_lists | :all_lists {
          "Give each gate its list, in place of its old one."
        } else {
          "Cut along the solid black line, and punch the hole."
        }
      </Heading>
      <button class="primary" disabled={@sheet_count == 0} on.click={print()}>
        <Icon name={icons.printer}/>"Print {@sheet_count.with_noun("sheet", "sheets")}"
      </button>
    </header>
    <ListsNeeded/>
    <CardsInDoubt/>
    <div class="choices" role="group" aria-label="What to print">
      for choice in Job.all {
        <button aria-pressed={choice == @job} on.click={choose(choice, @picked)}>
          {choice.label}
        </button>
      }
    </div>
    if @job is :picked {
      <PeoplePicker picked={@picked} on.change={choose(:picked, value)}/>
    }
    if @unanswered is some(sent) {
      <Outcome
        question="Did they print, with the bar 127 mm (5 in) long?"
        has_earlier_try={sent.has_earlier_try}
        on.success={@last_sent = none}
        on.failure={take_back()}
      />
    }
    if not @lists_sent.is_empty() {
      <Outcome
        question="Did every page of the lists print?"
        on.success={confirm_lists()}
        on.failure={@lists_sent = []}
      />
    }
    if @sheet_count == 0 { <p class="notice">{@job.when_empty}</p> }
    <TablessWarning batch={@batch}/>
  </section>
  if @sheet_count > 0 {
    <div class="papers">
      if @job is :cards {
        <GateCards/>
      } else if @job is :new_lists | :all_lists {
        for list in @lists key list.gate.spot {
          <RefusePages
            list={list}
            title={desk.fair.title}
            printed_at={locale.date_time(@time_on_lists)}
          />
        }
      } else {
        <CuttingSheets batch={@batch} count={@sheet_count}/>
      }
    </div>
  }
}

view Outcome(question: Str, has_earlier_try: Bool = false, on.success, on.failure) {
  <div class="notice row outcome" role="status">
    <div class="stack">
      <strong>{question}</strong>
      if has_earlier_try {
        <strong>"Destroy the sheets from the earlier try, since only one copy is recorded."</strong>
      }
    </div>
    <div class="row">
      <button on.click={on.success()}>"Yes, all good"</button>
      <button on.click={on.failure()}>"No, scrap them"</button>
    </div>
  </div>
}

view TablessWarning(batch: [Pass]) {
  count = batch.count(due => due.tabs.all(tab => tab is none))

  if count > 0 {
    <p class="notice problem">
      "{count.with_noun("pass opens", "passes open")} no gate at all. Check the roles in step 2."
    </p>
  }
}

view CuttingSheets(batch: [Pass], count: Int) {
  capacity = sheets.capacity(desk.fair.format)

  for index in 0..count {
    <CuttingSheet
      passes={batch[index * capacity..min((index + 1) * capacity, batch.size)]}
      title={desk.fair.title}
      layout={desk.fair.layout}
      caption="Sheet {index + 1} of {count}. Passes are {desk.fair.format.stated_size()}. Cut off every crossed tab."
    />
  }
}

view GateCards() {
  for gate in desk.fair.edge.gates() {
    <GateCard
      gate={gate}
      title={desk.fair.title}
      format={desk.fair.format}
      place={desk.fair.layout.symbols}
    />
  }
}

fn option_for(due: Pass) -> combobox.Option {
  combobox.Option { value: "{due.wearer}", label: "{due.name} ({due.role})" }
}

view PeoplePicker(picked: [Int], on.change: List<Int>) {
  var search = ""
  live chosen = picked.filter_map(id => desk.fair.pass_for(id)).map(option_for)
  live matches =
    desk.passes.map(option_for).filter(option => text_search.contains(option.label, @search))

  <combobox.MultiSelect
    aria-label="Whose passes"
    placeholder="Type a name"
    chosen={@chosen}
    options={@matches[..min(@matches.size, most_suggestions)]}
    on.search={@search = value}
    on.change={on.change(value.filter_map(option => option.value.to_int()))}
  />
}
