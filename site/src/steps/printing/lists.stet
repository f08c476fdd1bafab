// Printing refuse lists. They only count once she says that they printed, since the safe guess is
// that each gate still has its old one.
import locale
import ../../desk
import ../../drawings/refuse_list { RefusePages }
import ../../rules/list_pages
import ../../rules/refusals { RefuseList }
import ./jobs { Job, Outcome }

// The lists of a print, as they were then.
pub data Sent { lists: List<RefuseList> }

pub helper list_print(job: Job) {
  // This goes when she leaves the step, and the gates then still need their lists.
  pub var unanswered: Sent? = none
  pub var time_on_lists = Clock.now()

  pub live lists: List<RefuseList> = match job {
    :new_lists => desk.needed_lists
    :all_lists => refusals.all(desk.fair)
    else => []
  }

  pub live sheet_count = @lists.sum(list => list_pages.pages(list.entries).size)

  pub fn send() {
    desk.catch_up()
    @time_on_lists = Clock.now()
    if not @lists.is_empty() { @unanswered = Sent { lists: @lists } }
  }

  pub fn confirm() {
    sent = @unanswered else return
    desk.change_for_good(
      fair => for list in sent.lists { fair.note_listed(list.gate.spot, list.entries) }
    )
    end_question()
  }

  pub fn end_question() { @unanswered = none }
}

pub view Question(print: list_print) {
  if print.unanswered is not none {
    <Outcome
      question="Did every page of the lists print?"
      on.success={print.confirm()}
      on.failure={print.end_question()}
    />
  }
}

pub view Papers(print: list_print) {
  for list in print.lists key list.gate.spot {
    <RefusePages
      list={list}
      title={desk.fair.title}
      printed_at={locale.date_time(print.time_on_lists)}
    />
  }
}
