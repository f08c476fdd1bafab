// The pass that hangs beside a step, and the buttons that choose whose it is.
import icons { Icon }
import ./desk
import ./drawings/pass_art { PassPicture }
import ./rules/layout { Layout }

var chosen: Int? = none

live position = desk.passes.find_where(pass => pass.wearer == @chosen) else 0

pub live shown =
  desk.passes.get(@position) else desk.fair.specimen(desk.fair.roles.keys().first() else 0)

pub fn choose(wearer: Int) { @chosen = wearer }

fn step_by(offset: Int) {
  @chosen = desk.passes[(@position + offset).floor_mod(desk.passes.size)].wearer
}

pub view Preview(layout: Layout, children: view(), ...PassPicture) {
  <aside class="preview" aria-label="Preview">
    <div class="lanyard format-{@shown.format.name}">
      <PassPicture pass={@shown} title={desk.fair.title} layout={layout} ...>
        children()
      </PassPicture>
    </div>
    <Chooser/>
  </aside>
}

pub view Chooser() {
  count = desk.passes.size

  <div class="chooser">
    <button aria-label="Previous pass" disabled={count < 2} on.click={step_by(-1)}>
      <Icon name={icons.arrow_left}/>
    </button>
    <p>
      <strong>
        if count == 0 { "Example pass" } else { "Pass {@position + 1} of {count}" }
      </strong>
      <span>{desk.fair.format.stated_size()}</span>
    </p>
    <button aria-label="Next pass" disabled={count < 2} on.click={step_by(1)}>
      <Icon name={icons.arrow_right}/>
    </button>
  </div>
}
