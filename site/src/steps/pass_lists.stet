// What the Snip step's lists of passes have in common, both those to snip and those that are lost.
import text_search
import ../rules/pass { Pass }

// A longer list gets a search box, and the Snip list shows only this many of its passes.
pub const short_list_size = 8

pub const rest_time = 700ms

pub fn is_found(paper: Pass, search: Str) -> Bool {
  text_search.contains(paper.description(), search.trim())
}

// All of the step's buttons are dimmed while this runs, since each of them moves the others.
pub action rest_buttons() {
  restart if running

  await sleep(rest_time)
}
