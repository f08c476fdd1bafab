import icons { Icon }
import ../controls { Heading }
import ../desk
import ../drawings/sheet { CuttingSheet }
import ../rules/chores
import ../rules/pass { Pass }
import ../rules/sheets

table Job  | label: Str        | when_empty: Str {
  waiting  | "New and changed" | "Nobody is waiting for a pass."
  everyone | "Everyone"        | "Add some people in step 3 first."
}

pub view Printing() {
  var job = Job.waiting

  // These were new at the last print. They stay on the sheets until she says how that went, since
  // a tablet may still be printing from the page.
  var just_sent: List<Pass>? = none

  live batch = desk.passes.filter(due => match @job {
    :waiting =>
      chores.needs_printing(desk.fair, due) or (@just_sent is some(sent) and sent.has(due))
    :everyone => true
  })

  live sheet_count = @batch.size.ceil_div(sheets.capacity(desk.fair.format))

  // A browser never says whether it printed, so the safe guess is that these are now being worn.
  fn note_printed() {
    if @batch.is_empty() { return }
    fresh = @batch.filter(due => not desk.fair.worn.has(due))
    @just_sent = (@just_sent else []) + fresh
    desk.change_for_good(fair => for paper in fresh { fair.note_printed(paper) })
  }

  fn take_back() {
    sent = @just_sent.take() else return
    desk.change_for_good(fair => for paper in sent { fair.note_gone(paper) })
  }

  // The browser's own Print command counts too.
  task hear_printing {
    loop {
      await Window.wait_for(["beforeprint"])
      note_printed()
    }
  }

  <section class="work">
    <header>
      <Heading title="Print and cut">
        "Use A4 or Letter card, at 100%. Cut along the solid line, which takes off every crossed tab, and punch the hole."
      </Heading>
      <button
        class="primary"
        disabled={@sheet_count == 0}
        on.click={
          note_printed()
          Window.print()
        }
      >
        <Icon name={icons.printer}/>"Print {@sheet_count.with_noun("sheet", "sheets")}"
      </button>
    </header>
    <div class="choices" role="group" aria-label="What to print">
      for choice in Job.all {
        <button aria-pressed={choice == @job} on.click={(@job, @just_sent) = (choice, none)}>
          {choice.label}
        </button>
      }
    </div>
    if @just_sent is not none {
      <Outcome on.success={@just_sent = none} on.failure={take_back()}/>
    }
    if @sheet_count == 0 { <p class="notice">{@job.when_empty}</p> }
    <TablessWarning batch={@batch}/>
  </section>
  if @sheet_count > 0 {
    <div class="papers"><CuttingSheets batch={@batch} count={@sheet_count}/></div>
  }
}

view Outcome(on.success, on.failure) {
  <div class="notice row" role="status">
    <strong>"Did they print, with the bar 127 mm (5 in) long?"</strong>
    <button class="end" on.click={on.success()}>"Yes, all good"</button>
    <button on.click={on.failure()}>"No, scrap them"</button>
  </div>
}

view TablessWarning(batch: [Pass]) {
  count = batch.count(due => due.tabs.all(tab => tab is none))

  if count > 0 {
    <p class="notice problem">
      "{count.with_noun("pass opens", "passes open")} no gate at all. Check the roles in step 2."
    </p>
  }
}

view CuttingSheets(batch: [Pass], count: Int) {
  capacity = sheets.capacity(desk.fair.format)

  for index in 0..count {
    <CuttingSheet
      passes={batch[index * capacity..min((index + 1) * capacity, batch.size)]}
      title={desk.fair.title}
      layout={desk.fair.layout}
      caption="Sheet {index + 1} of {count}. Passes are {desk.fair.format.stated_size()}. Cut off every crossed tab."
    />
  }
}
