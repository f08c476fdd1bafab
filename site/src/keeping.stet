// What can be done to the fair as a whole: copy it to a file, open one, or start again.
import browser
import icons { Icon }
import json
import uploads
import widgets/dialog
import ./desk
import ./rules/copies
import ./rules/fair { Fair }
import ./rules/sample { sample_fair, sample_title }

var is_open = false

pub view FairButtons() {
  <button on.click={@is_open = true}><Icon name={icons.folder_open}/>"Fair"</button>
  if desk.fair.title == sample_title {
    <button on.click={replace_with(Fair(), "Start an empty fair?")}>"Start my own"</button>
  }
  if @is_open { <FairDialog/> }
}

view FairDialog() {
  var has_bad_file = false

  action open_copy(file: File) {
    skip if running

    opened = json.try_decode<Fair>(await Files.read_text(file) else "")
    @has_bad_file = opened is none
    if opened is some(next) { replace_with(next, "Open this copy?", is_copy: true) }
  }

  <dialog.Dialog aria-label="This fair" on.close={@is_open = false}>
    <div class="work">
      <h2>"This fair"</h2>
      <p>"It’s kept in this browser as you work. Save a copy to move it to another device."</p>
      <div class="choices">
        <button on.click={Files.download(File([json.encode(desk.fair)], "gate-passes.json"))}>
          <Icon name={icons.download}/>"Save a copy"
        </button>
        <uploads.FileButton
          accept=".json"
          multiple={false}
          on.files={for file in value { open_copy(file) }}
        >
          <Icon name={icons.upload}/>"Open a copy"
        </uploads.FileButton>
      </div>
      if @has_bad_file {
        <p class="notice problem" role="alert">"That file isn’t a saved fair."</p>
      }
      <button on.click={replace_with(Fair(), "Start an empty fair?")}>"Start an empty fair"</button>
      <button on.click={replace_with(sample_fair(), "Load the sample?")}>"Load the sample"</button>
      <button on.click={begin_season()}>"Begin a new season"</button>
      <button class="primary" on.click={@is_open = false}>"Close"</button>
    </div>
  </dialog.Dialog>
}

action replace_with(next: Fair, question: Text, is_copy: Bool = false) {
  skip if running

  if not await agrees(question, "Replace", fair => replacement_warning(fair, next)) { return }
  desk.start_over(fair => fair = if is_copy { copies.opened(fair, next) } else { next })
  @is_open = false
}

fn replacement_warning(fair: Fair, next: Fair) -> Text {
  var forgotten = 0
  for paper in Set.of(fair.worn) { forgotten += max(fair.copies(paper) - next.copies(paper), 0) }
  var warning = "It replaces the zones, roles and people that are here."
  if forgotten > 0 {
    warning += " Collect the {forgotten.with_noun("printed pass", "printed passes")} that it doesn’t know of, which could open the wrong gates."
  }

  warning
}

action begin_season() {
  skip if running

  warning = "This forgets what was printed, and frees the retired spots. A pass that’s still being worn could then open the wrong gate."
  if not await agrees("Is every printed pass out of use?", "Yes, forget them", _ => warning) {
    return
  }

  desk.start_over(fair => fair.forget_printing())
  @is_open = false
}

// A yes only counts for the fair that she was asked about, so this asks again if that has changed.
fn agrees(question: Str, accept: Str, warning: fn(Fair) -> Text) -> Bool {
  var preface = ""
  loop {
    seen = desk.newest()
    detail = preface + warning(seen)
    if not await dialog.confirm(question, detail: detail, accept: accept, is_destructive: true) {
      return false
    }

    if desk.newest() == seen { return true }
    preface = "Another window has just changed this fair. "
  }
}
