// Printing passes. They're recorded as soon as they're sent, since the safe guess is that they're
// being worn, and are only forgotten if she scraps them.
import text_search
import widgets/combobox
import ../../desk
import ../../drawings/sheet { CuttingSheet }
import ../../rules/chores
import ../../rules/numbering
import ../../rules/pass { Pass }
import ../../rules/sheets
import ../../rules/tries { Tries }
import ./jobs { Choice, Outcome }

const most_suggestions = 30

// The tries at a print, and what she had chosen for it.
data Sent { choice: Choice, tries: Tries, has_earlier_try: Bool, edition: Int }

// This outlasts the step, so that she can go and mend something before she answers.
var last_sent: Sent? = none

// Once the record has been replaced, a pass that looks like one of these may be another print's.
live unanswered: Sent? = if @last_sent?.edition == desk.edition { @last_sent } else { none }

pub fn choice_in_question() -> Choice? { @unanswered?.choice }

pub helper pass_print(choice: Choice) {
  live tries: Tries = @unanswered?.tries else Tries()

  // A print's people stay on the sheets until she answers, since a tablet may still be printing
  // from the page.
  live tried = Set.of(@tries.papers.map(paper => paper.wearer))

  live wanted = desk.passes.filter(due => match choice.job {
    :waiting => @tried.has(due.wearer) or chores.needs_printing(desk.fair, due)
    :everyone => true
    :picked => choice.picked.has(due.wearer)
    else => false
  })

  pub live batch = numbering.numbered(desk.fair, @wanted, @tries.papers)
  pub live sheet_count = @batch.size.ceil_div(sheets.capacity(desk.fair.format))

  // Until she has answered, printing a pass again is another try at the same copy.
  pub fn send(is_new_try: Bool) {
    if @batch.is_empty() { return }

    // If this tab has slept, the sheets are drawn again before they print. They then have whoever
    // she saw on them, and whoever is wanted now.
    var wearers = Set.of(@wanted.map(due => due.wearer))
    desk.change_for_good(fair => {
      wearers.extend(@wanted.map(due => due.wearer))
      var sent = Sent {
        choice,
        tries: @tries,
        has_earlier_try: @unanswered is some(last) and (is_new_try or last.has_earlier_try),
        edition: desk.edition,
      }

      sent.tries.add(edit fair, wearers)
      @last_sent = sent
    })
  }

  pub fn scrap() {
    desk.change_for_good(fair => @tries.scrap(edit fair))
    end_question()
  }

  // The passes of every try stay recorded.
  pub fn end_question() { @last_sent = none }
}

pub view Question(print: pass_print) {
  if @unanswered is some(sent) {
    <Outcome
      question="Did they print, with the bar 127 mm (5 in) long?"
      has_earlier_try={sent.has_earlier_try}
      on.success={print.end_question()}
      on.failure={print.scrap()}
    />
  }
}

pub view Papers(print: pass_print) {
  (batch, count) = (print.batch, print.sheet_count)
  capacity = sheets.capacity(desk.fair.format)

  for index in 0..count {
    <CuttingSheet
      passes={batch[index * capacity..min((index + 1) * capacity, batch.size)]}
      title={desk.fair.title}
      layout={desk.fair.layout}
      caption="Sheet {index + 1} of {count}. Passes are {desk.fair.format.stated_size()}. Cut off every crossed tab."
    />
  }
}

pub view TablessWarning(batch: [Pass]) {
  count = batch.count(due => due.tabs.all(tab => tab is none))

  if count > 0 {
    <p class="notice problem">
      "{count.with_noun("pass opens", "passes open")} no gate at all. Check the roles in step 2."
    </p>
  }
}

fn option_for(due: Pass) -> combobox.Option {
  combobox.Option { value: "{due.wearer}", label: "{due.name} ({due.role})" }
}

pub view PeoplePicker(picked: [Int], on.change: List<Int>) {
  var search = ""
  live chosen = picked.filter_map(id => desk.fair.pass_for(id)).map(option_for)
  live matches =
    desk.passes.map(option_for).filter(option => text_search.contains(option.label, @search))

  <combobox.MultiSelect
    aria-label="Whose passes"
    placeholder="Type a name"
    chosen={@chosen}
    options={@matches[..min(@matches.size, most_suggestions)]}
    on.search={@search = value}
    on.change={on.change(value.filter_map(option => option.value.to_int()))}
  />
}
