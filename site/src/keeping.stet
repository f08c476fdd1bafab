// What can be done to the fair as a whole: copy it to a file, open one, or start again.
import browser
import icons { Icon }
import json
import uploads
import widgets/dialog
import ./desk
import ./rules/fair { Fair }
import ./rules/sample { sample_fair, sample_title }

var is_open = false

pub view FairButtons() {
  <button on.click={@is_open = true}><Icon name={icons.folder_open}/>"Fair"</button>
  if desk.fair.title == sample_title {
    <button on.click={replace_with(Fair(), "Start an empty fair?")}>"Start my own"</button>
  }
  if @is_open { <FairDialog/> }
}

view FairDialog() {
  var has_bad_file = false

  action open_copy(file: File) {
    skip if running

    opened = json.try_decode<Fair>(await Files.read_text(file) else "")
    @has_bad_file = opened is none
    var next = opened else return
    next.reserve_spots_of(desk.fair)
    replace_with(next, "Open this copy?")
  }

  <dialog.Dialog aria-label="This fair" on.close={@is_open = false}>
    <div class="work">
      <h2>"This fair"</h2>
      <p>"It’s kept in this browser as you work. Save a copy to move it to another device."</p>
      <div class="choices">
        <button on.click={Files.download(File([json.encode(desk.fair)], "gate-passes.json"))}>
          <Icon name={icons.download}/>"Save a copy"
        </button>
        <uploads.FileButton
          accept=".json"
          multiple={false}
          on.files={for file in value { open_copy(file) }}
        >
          <Icon name={icons.upload}/>"Open a copy"
        </uploads.FileButton>
      </div>
      if @has_bad_file {
        <p class="notice problem" role="alert">"That file isn’t a saved fair."</p>
      }
      <button on.click={replace_with(Fair(), "Start an empty fair?")}>"Start an empty fair"</button>
      <button on.click={replace_with(sample_fair(), "Load the sample?")}>"Load the sample"</button>
      <button on.click={begin_season()}>"Begin a new season"</button>
      <button class="primary" on.click={@is_open = false}>"Close"</button>
    </div>
  </dialog.Dialog>
}

action replace_with(next: Fair, question: Text) {
  skip if running

  forgotten = desk.fair.worn.count(paper => not next.worn.has(paper))
  var detail = "It replaces the zones, roles and people that are here."
  if forgotten > 0 {
    detail += " Collect the {forgotten.with_noun("printed pass", "printed passes")} that it doesn’t know of, which could open the wrong gates."
  }

  if not await dialog.confirm(question, detail: detail, accept: "Replace", is_destructive: true) {
    return
  }

  desk.change(fair => fair = next)
  @is_open = false
}

action begin_season() {
  skip if running

  detail = "This forgets what was printed, and frees the retired spots. A pass that’s still being worn could then open the wrong gate."
  if not await dialog.confirm(
    "Is every printed pass out of use?",
    detail: detail,
    accept: "Yes, forget them",
    is_destructive: true,
  ) {
    return
  }

  desk.change(fair => fair.forget_printing())
  @is_open = false
}
