// The Print step. It holds her choice, and leaves each kind of print to its file in printing/.
import icons { Icon }
import ../controls { CardsInDoubt, Heading, ListsNeeded }
import ./printing/cards
import ./printing/jobs { Choice, Job }
import ./printing/lists
import ./printing/passes

pub view Printing() {
  var choice: Choice = passes.choice_in_question() else Choice {}

  live job = @choice.job
  live pass_print = passes.pass_print(@choice)
  live list_print = lists.list_print(@job)

  live sheet_count: Int = match @job.kind {
    :passes => @pass_print.sheet_count
    :cards => cards.sheet_count()
    :lists => @list_print.sheet_count
  }

  fn send(is_new_try: Bool) {
    match @job.kind {
      :passes => @pass_print.send(is_new_try)
      :cards => {}
      :lists => @list_print.send()
    }
  }

  // The browser may or may not announce this print too. What it announces while this is running
  // isn't another try.
  action print() {
    restart if running

    send(is_new_try: true)
    Window.print()
    await sleep(2s)
  }

  // The browser's own Print command counts too.
  task hear_printing {
    loop {
      await Window.wait_for(["beforeprint"])
      send(is_new_try: not print.running)
    }
  }

  fn choose(next: Choice) {
    if next == @choice { return }
    @choice = next
    @pass_print.end_question()
    @list_print.end_question()
  }

  <section class="work">
    <header>
      <Heading title="Print and cut">
        "Use A4 or Letter card, at 100%. Print on one side only. {@job.kind.advice}"
      </Heading>
      <button class="primary" disabled={@sheet_count == 0} on.click={print()}>
        <Icon name={icons.printer}/>"Print {@sheet_count.with_noun("sheet", "sheets")}"
      </button>
    </header>
    <ListsNeeded/>
    <CardsInDoubt/>
    <div class="choices" role="group" aria-label="What to print">
      for offered in Job.all {
        <button
          aria-pressed={offered == @job}
          on.click={choose(Choice { ..@choice, job: offered })}
        >
          {offered.label}
        </button>
      }
    </div>
    if @job is :picked {
      <passes.PeoplePicker
        picked={@choice.picked}
        on.change={choose(Choice { job: :picked, picked: value })}
      />
    }
    <passes.Question print={@pass_print}/>
    <lists.Question print={@list_print}/>
    if @sheet_count == 0 { <p class="notice">{@job.when_empty}</p> }
    <passes.TablessWarning batch={@pass_print.batch}/>
  </section>
  if @sheet_count > 0 {
    <div class="papers">
      match @job.kind {
        :passes => <passes.Papers print={@pass_print}/>
        :cards => <cards.Papers/>
        :lists => <lists.Papers print={@list_print}/>
      }
    </div>
  }
}
