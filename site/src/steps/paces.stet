import icons { Icon }
import ../controls { Heading }
import ../desk
import ../drawings/fairground { Fairground, Wearer }
import ../drawings/pass_art { PassPicture }
import ../preview { Chooser }
import ../rules/sight { Paces, most_paces }

table Light | label: Str {
  day       | "Daylight"
  glare     | "Glare"
  dusk      | "Dusk"
  gray      | "No color"
}

var paces: Paces = 4
var light = Light.day

pub view StepBack() {
  <section class="work">
    <header>
      <Heading title="Step back and check">
        "Hold the screen at arm’s length. This is roughly what the gate sees."
      </Heading>
      <div class="pacer">
        <button disabled={@paces == 1} on.click={@paces -= 1}>
          <Icon name={icons.minus}/>"Closer"
        </button>
        <p role="status">
          <strong>"{@paces.with_noun("pace", "paces")} "</strong>"{sight.meters(@paces)} m"
        </p>
        <button disabled={@paces == most_paces} on.click={@paces += 1}>
          <Icon name={icons.plus}/>"Farther"
        </button>
      </div>
    </header>
    <div class="beside-preview">
      <div class="work">
        <Scene/>
        <div class="choices" role="group" aria-label="Light">
          for choice in Light.all {
            <button aria-pressed={choice == @light} on.click={@light = choice}>
              {choice.label}
            </button>
          }
        </div>
      </div>
      <div class="work">
        <CloseUp/>
        <Readings/>
        if @light != :day { <small>"These distances are for daylight."</small> }
        <button disabled={desk.passes.size < 2} on.click={show_smallest_name()}>
          "Try the hardest name to read"
        </button>
      </div>
    </div>
  </section>
}

fn show_smallest_name() {
  layout = desk.fair.layout
  smallest = desk.passes.min_by(pass => sight.letter_height(pass, layout, :name)) else return
  preview.choose(smallest.wearer)
}

view ShownPass(...PassPicture) {
  <PassPicture pass={preview.shown} title={desk.fair.title} layout={desk.fair.layout} .../>
}

view Scene() {
  <div class="scene">
    <div class="in-{@light.name}">
      <Fairground class="backdrop"/>
      <Wearer
        class="wearer"
        format={desk.fair.format}
        style.width="{1000.0 * sight.apparent_scale(@paces)}mm"
      >
        <ShownPass/>
      </Wearer>
    </div>
  </div>
}

// The same view enlarged, with only the detail that the eye can make out.
view CloseUp() {
  blur = 100.0 * sight.finest_detail(@paces) / F64(desk.fair.format.width())

  <div class="close-up">
    <small>"Enlarged, and only as sharp as the eye sees it"</small>
    <div class="lens in-{@light.name}" style.max-width="{desk.fair.format.spots * 2}rem">
      <ShownPass style.filter="blur({blur}cqw)"/>
    </div>
    <Chooser/>
  </div>
}

view Readings() {
  layout = desk.fair.layout

  <ul class="readings" aria-label="In daylight">
    <Reading label="Name" height={sight.letter_height(preview.shown, layout, :name)}/>
    <Reading label="Role" height={sight.letter_height(preview.shown, layout, :role)}/>
    <Reading label="Symbols" height={layout.symbols.size}/>
  </ul>
}

view Reading(label: Str, height: Int) {
  verdict = sight.verdict(height, @paces)
  reach = sight.clear_paces(height)

  <li>
    <strong>"{label} "</strong>
    <span>
      if reach == 0 {
        "only clear up close "
      } else {
        "clear to {reach.with_noun("pace", "paces")} "
      }
    </span>
    <b class="is-{verdict.name}">{verdict.label}</b>
  </li>
}
