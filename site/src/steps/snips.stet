import icons { Icon }
import json
import text_search
import ../controls { Heading }
import ../desk
import ../drawings/pass_art { PassPicture, Tab }
import ../rules/chores { Chore }
import ../rules/cuts
import ../rules/edge { Spot }
import ../rules/marks { Mark }

const most_shown = 8

data Finishing { chore: Chore, list: List<Chore> }

// The list stays as it was while a ticked chore's tabs fall, so a double tap can't land on the
// next.
var finishing: Finishing? = none
live listed: List<Chore> = @finishing?.list else desk.chore_list

action finish(chore: Chore) {
  skip if running

  @finishing = Finishing { chore, list: desk.chore_list }
  desk.change(fair => chore.finish(edit fair))
  await sleep(700ms)
  @finishing = none
}

pub view Snips() {
  var search = ""
  live found = @listed.filter(chore => text_search.contains(chore.paper.description(), @search))
  live shown: List<Chore> = @found[..min(@found.size, most_shown)]

  <section class="work" tabindex="-1">
    <Heading title="Go round with the scissors">
      "When someone loses a zone after their pass is printed, it shows up here with the tab to snip."
    </Heading>
    if @listed.is_empty() { <NothingToSnip/> }
    if @listed.size > most_shown or not @search.is_empty() {
      <label>
        "Find a name"
        <input type="search" value={edit @search}/>
      </label>
      <p role="status">"Showing {@shown.size} of {@listed.size}."</p>
    }
    for chore in @shown key json.encode(chore.paper) { <ChoreCard chore={chore}/> }
  </section>
}

view NothingToSnip() {
  count = desk.fair.worn.size

  <div class="all-clear">
    <Icon name={icons.scissors}/>
    <h3>"Nothing to snip"</h3>
    <p>
      if count == 0 {
        "No passes are out yet."
      } else {
        "Of {count.with_noun("printed pass", "printed passes")}, none opens a gate that it shouldn’t."
      }
    </p>
  </div>
}

fn instruction(chore: Chore) -> Text {
  what_to_do: Text = match chore.remedy {
    :snip(spots) => "Snip off {spots.filter_map(spot => chore.paper.tabs[spot]?.name).join(", ")}."
    :collect_unlisted => "Collect this pass. They’re no longer on the list."
    :collect_replaced => "Collect this old pass as you hand over the new one."
    :collect_stray(:no_such_person) =>
      "Collect this pass. The copy that you opened didn’t have this person under this name."
    :collect_stray(:other_zone(tab, zone)) =>
      "Collect this pass. The copy that you opened had {zone} in the spot of its {tab} tab."
  }

  copies = desk.fair.copies(chore.paper)
  if copies > 1 {
    "{what_to_do} {copies} copies were printed, so find them all."
  } else {
    what_to_do
  }
}

view ChoreCard(chore: Chore) {
  spots: List<Spot> = if chore.remedy is :snip(extra) { extra } else { [] }
  verb = if spots.is_empty() { "Collected" } else { "Snipped" }

  <article class="pass-card" class.finishing={@finishing?.chore == chore}>
    <figure>
      <PassPicture
        class.loose={spots.is_empty()}
        pass={chore.paper.without(spots)}
        title={desk.fair.title}
        layout={desk.fair.layout}
      >
        for spot in spots {
          if chore.paper.tabs[spot] is some(mark) { <LooseTab spot={spot} mark={mark}/> }
        }
      </PassPicture>
    </figure>
    <div class="work">
      <header>
        if chore.paper.number is some(number) {
          <strong class="pass-number">"No. {number}"</strong>
        }
        <hgroup><h3>{chore.paper.name}</h3><p>{instruction(chore)}</p></hgroup>
        <button
          aria-label="{verb}: {chore.paper.description()}"
          disabled={finish.running}
          on.click={finish(chore)}
        >
          <Icon name={icons.check}/>{verb}
        </button>
      </header>
    </div>
  </article>
}

view LooseTab(spot: Spot, mark: Mark) {
  tab = cuts.tab_area(spot)

  <g class="loose">
    <g transform="translate(0 70)">
      <Tab spot={spot} mark={mark} place={desk.fair.layout.symbols}/>
    </g>
    <circle
      cx={tab.left + 75}
      cy={tab.top + 15}
      r="62"
      fill="#ffd21f"
      stroke="black"
      stroke-width="6"
    />
    <Icon name={icons.scissors} x={tab.left + 35} y={tab.top - 25} width="80" height="80"/>
  </g>
}
