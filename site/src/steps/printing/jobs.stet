// What she can choose to print, and the question that may follow a print.

// Each kind has a file of its own beside this one.
pub table Kind | advice: Str {
  passes       | "Cut along the solid black line, and punch the hole."
  cards        | "Hang one at each gate."
  lists        | "Give each gate its list, in place of its old one."
}

pub table Job | kind: Kind | label: Str         | when_empty: Str {
  waiting     | :passes    | "New and changed"  | "Nobody is waiting for a pass."
  everyone    | :passes    | "Everyone"         | "Add some people in step 3 first."
  picked      | :passes    | "Pick people"      | "Pick whose passes to print."
  cards       | :cards     | "Gate cards"       | "Name some zones in step 1 first."
  new_lists   | :lists     | "New refuse lists" | "Every gate’s refuse list is up to date."
  all_lists   | :lists     | "All refuse lists" | "Name some zones in step 1 first."
}

// The people who were picked stay so while she looks at another job.
pub data Choice { job: Job = :waiting, picked: List<Int> = [] }

// A browser never says whether it printed, so she's asked.
pub view Outcome(question: Str, has_earlier_try: Bool = false, on.success, on.failure) {
  <div class="notice row outcome" role="status">
    <div class="stack">
      <strong>{question}</strong>
      if has_earlier_try {
        <strong>"Destroy the sheets from the earlier try, since only one copy is recorded."</strong>
      }
    </div>
    <div class="row">
      <button on.click={on.success()}>"Yes, all good"</button>
      <button on.click={on.failure()}>"No, scrap them"</button>
    </div>
  </div>
}
