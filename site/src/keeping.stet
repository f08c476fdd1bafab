// What can be done to the fair as a whole: copy it to a file, open one, or start again.
import browser
import icons { Icon }
import json
import uploads
import widgets/dialog
import ./desk
import ./rules/copies
import ./rules/fair { Fair }
import ./rules/sample { sample_fair, sample_title }

const what_is_replaced = "It replaces the zones, roles and people that are here."
const changed_elsewhere = "Another window has just changed this fair. "

// A copy that she's being asked about, and the fair that it would replace.
data Offer { saved: Fair, here: Fair, is_repeated: Bool = false }

var is_open = false

pub view FairButtons() {
  <button on.click={@is_open = true}><Icon name={icons.folder_open}/>"Fair"</button>
  if desk.fair.title == sample_title {
    <button on.click={replace_with(Fair(), "Start an empty fair?")}>"Start my own"</button>
  }
  if @is_open { <FairDialog/> }
}

view FairDialog() {
  var has_bad_file = false
  var offer: Offer? = none

  action open_copy(file: File) {
    skip if running

    opened = json.try_decode<Fair>(await Files.read_text(file) else "")
    @has_bad_file = opened is none
    if opened is some(saved) { @offer = Offer { saved, here: desk.newest() } }
  }

  // As in `agrees`, an answer only counts for the fair that she was asked about.
  fn take_offer(keeps_passes: Bool) {
    asked = @offer else return
    if desk.newest() != asked.here {
      @offer = Offer { ..asked, here: desk.fair, is_repeated: true }
      return
    }

    desk.replace_record(fair => fair = copies.opened(fair, asked.saved, keeps_passes))
    @is_open = false
  }

  <dialog.Dialog aria-label="This fair" on.close={@is_open = false}>
    <div class="work">
      <h2>"This fair"</h2>
      <p>"It’s kept in this browser as you work. Save a copy to move it to another device."</p>
      <div class="choices">
        <button on.click={Files.download(File([json.encode(desk.fair)], "gate-passes.json"))}>
          <Icon name={icons.download}/>"Save a copy"
        </button>
        <uploads.FileButton
          accept=".json"
          multiple={false}
          on.files={for file in value { open_copy(file) }}
        >
          <Icon name={icons.upload}/>"Open a copy"
        </uploads.FileButton>
      </div>
      if @has_bad_file {
        <p class="notice problem" role="alert">"That file isn’t a saved fair."</p>
      }
      <button on.click={replace_with(Fair(), "Start an empty fair?")}>"Start an empty fair"</button>
      <button on.click={replace_with(sample_fair(), "Load the sample?")}>"Load the sample"</button>
      <button on.click={begin_season()}>"Begin a new season"</button>
      <button class="primary" on.click={@is_open = false}>"Close"</button>
    </div>
  </dialog.Dialog>
  if @offer is some(offer) {
    <CopyQuestion offer={offer} on.answer={take_offer(value)} on.close={@offer = none}/>
  }
}

// `dialog.confirm` has two answers, and this can have three. It answers with whether to keep the
// passes that the copy doesn't know of.
view CopyQuestion(offer: Offer, on.answer: Bool, on.close) {
  live unknown = copies.count_in_question(offer.here, offer.saved)

  <dialog.AlertDialog
    class="confirm"
    aria-label="Open this copy?"
    aria-describedby="copy-warning"
    on.close={on.close()}
  >
    <form on.submit={on.answer(true)}>
      <h2>"Open this copy?"</h2>
      <div id="copy-warning" class="stack">
        <p>
          if offer.is_repeated { {changed_elsewhere} } {what_is_replaced}
        </p>
        if @unknown > 0 {
          <p>
            <strong>"It doesn’t know of {printed_passes(@unknown)}. "</strong>
            "Keep them, and step 7 will list any to snip or collect."
          </p>
          <p>
            "Only forget them if they were snipped or collected on the other device. Otherwise they could open the wrong gates."
          </p>
          if not offer.here.lost().is_empty() { <p>"Lost passes stay lost either way."</p> }
        }
      </div>
      <footer>
        if @unknown > 0 {
          <button type="button" class="remove" on.click={on.answer(false)}>"Forget them"</button>
        }
        <button type="button" autofocus on.click={on.close()}>"Cancel"</button>
        if @unknown > 0 {
          <button class="primary">"Keep them"</button>
        } else {
          <button class="danger">"Replace"</button>
        }
      </footer>
    </form>
  </dialog.AlertDialog>
}

fn printed_passes(count: Int) -> Text { count.with_noun("printed pass", "printed passes") }

action replace_with(next: Fair, question: Text) {
  skip if running

  if not await agrees(question, "Replace", fair => replacement_warning(fair, next)) { return }
  desk.replace_record(fair => fair = next)
  @is_open = false
}

fn replacement_warning(fair: Fair, next: Fair) -> Text {
  forgotten = copies.count_in_question(fair, next)
  if forgotten == 0 { return what_is_replaced }
  "{what_is_replaced} Collect the {printed_passes(forgotten)} that it doesn’t know of, which could open the wrong gates."
}

fn lost_warning(fair: Fair) -> Text {
  count = fair.lost().size
  if count == 0 { return "" }
  " {count.with_noun("pass is", "passes are")} lost, and will no longer be on any refuse list."
}

action begin_season() {
  skip if running

  warning = "This forgets what was printed, and frees the retired spots. A pass that’s still being worn could then open the wrong gate."
  if not await agrees("Is every printed pass out of use?", "Yes, forget them", _ => warning) {
    return
  }

  desk.replace_record(fair => fair.forget_printing())
  @is_open = false
}

// A yes only counts for the fair that she was asked about, so this asks again if that has changed.
fn agrees(question: Str, accept: Str, warning: fn(Fair) -> Text) -> Bool {
  var preface = ""
  loop {
    seen = desk.newest()
    detail = preface + warning(seen) + lost_warning(seen)
    if not await dialog.confirm(question, detail: detail, accept: accept, is_destructive: true) {
      return false
    }

    if desk.newest() == seen { return true }
    preface = changed_elsewhere
  }
}
