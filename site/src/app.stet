import icons { Icon }
import widgets/dialog
import widgets/tabs
import ./desk
import ./keeping { FairButtons }
import ./rules/fair { Fair }
import ./steps/roles { Roles }
import ./steps/people { People }
import ./steps/arrange { Arrange }
import ./steps/paces { StepBack }
import ./steps/printing { Printing }
import ./steps/snips { Snips }
import ./steps/zones { Zones }

table Step | label: Str {
  zones    | "Zones"
  roles    | "Roles"
  people   | "People"
  arrange  | "Arrange"
  paces    | "Paces"
  printing | "Print"
  snips    | "Snip"
}

// No handler begins a new season until she has said yes.
claim before Fair.forget_printing() { dialog.confirm returned true }

var step = Step.zones

view Page() {
  <div class="app light">
    <Masthead/>
    if desk.trouble is some(words) { <p class="notice problem" role="alert">{words}</p> }
    <tabs.Tabs
      id="steps"
      aria-label="Steps"
      items={Step.all}
      selected={@step}
      on.select={@step = value}
    >
      view label(item) {
        <b aria-hidden="true">"{Int(item) + 1}"</b>
        {item.label}
        if item is :snips and not desk.chore_list.is_empty() {
          <span class="count">"{desk.chore_list.size}"</span>
        }
      }
    </tabs.Tabs>
    <main>
      <tabs.Panel id="steps">
        match @step {
          :zones => <Zones/>
          :roles => <Roles/>
          :people => <People/>
          :arrange => <Arrange/>
          :paces => <StepBack/>
          :printing => <Printing key={desk.editions_begun_here}/>
          :snips => <Snips/>
        }
      </tabs.Panel>
    </main>
    <dialog.ConfirmDialog/>
    <p class="print-advice">"To print passes or gate cards, choose them in step 6."</p>
  </div>
}

view Masthead() {
  <header class="masthead">
    <hgroup>
      <h1><Icon name={icons.scissors}/>"Notched"</h1>
      <p>"Gate passes that you can snip"</p>
    </hgroup>
    <button disabled={not desk.can_undo} on.click={desk.undo_change()}>
      <Icon name={icons.undo_2}/>"Undo"
    </button>
    <button disabled={not desk.can_redo} on.click={desk.redo_change()}>
      <Icon name={icons.redo_2}/>"Redo"
    </button>
    <FairButtons/>
  </header>
}
