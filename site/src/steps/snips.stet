import icons { Icon }
import json
import ../controls { CardsInDoubt, Heading, ListsNeeded }
import ../desk
import ../drawings/pass_art { PassPicture, Tab }
import ../rules/chores { Chore }
import ../rules/cuts
import ../rules/edge { Spot }
import ../rules/marks { Mark }
import ./lost { LostPasses, PassFinder, ReportButton }
import ./pass_lists { is_found, rest_time, short_list_size }

data Finishing { chore: Chore, list: List<Chore> }

// The list stays as it was while a ticked chore's tabs fall, so a double tap can't land on the
// next.
var finishing: Finishing? = none
live listed: List<Chore> = @finishing?.list else desk.chore_list

fn finish(chore: Chore) {
  @finishing = Finishing { chore, list: desk.chore_list }
  desk.change(fair => chore.finish(edit fair))
  let_tabs_fall()
  pass_lists.rest_buttons()
}

// This takes as long as the buttons rest, so the list has moved on by the time that they wake.
action let_tabs_fall() {
  restart if running

  await sleep(rest_time)
  @finishing = none
}

pub view Snips() {
  var search = ""
  live found = @listed.filter(chore => is_found(chore.paper, @search))
  live shown: List<Chore> = @found[..min(@found.size, short_list_size)]

  <section class="work" tabindex="-1">
    <Heading title="Go round with the scissors">
      "When someone loses a zone after their pass is printed, it shows up here with the tab to snip."
    </Heading>
    <ListsNeeded/>
    <CardsInDoubt/>
    if @listed.is_empty() { <NothingToSnip/> }
    if @listed.size > short_list_size or not @search.is_empty() {
      <label>
        "Find a name"
        <input type="search" value={edit @search}/>
      </label>
      <p role="status">"Showing {@shown.size} of {@listed.size}."</p>
    }
    for chore in @shown key json.encode(chore.paper) { <ChoreCard chore={chore}/> }
    if not desk.fair.worn.is_empty() { <PassFinder/> }
    <LostPasses key={desk.editions_begun_here}/>
  </section>
}

view NothingToSnip() {
  count = desk.fair.worn.size

  <div class="all-clear">
    <Icon name={icons.scissors}/>
    <h3>"Nothing to snip"</h3>
    <p>
      if count == 0 {
        "No passes are out yet."
      } else if not desk.lost.is_empty() {
        "But a lost pass still opens any gate that doesn’t refuse it."
      } else {
        "Of {count.with_noun("printed pass", "printed passes")}, none opens a gate that it shouldn’t."
      }
    </p>
  </div>
}

fn instruction(chore: Chore) -> Text {
  what_to_do: Text = match chore.remedy {
    :snip(spots) => "Snip off {spots.filter_map(spot => chore.paper.tabs[spot]?.name).join(", ")}."
    :collect_unlisted => "Collect this pass. They’re no longer on the list."
    :collect_replaced => "Collect this old pass as you hand over the new one."
    :collect_stray(:no_such_person) =>
      "Collect this pass. The copy that you opened didn’t have this person under this name."
    :collect_stray(:other_zone(tab, zone)) =>
      "Collect this pass. The copy that you opened had {zone} in the spot of its {tab} tab."
  }

  copies = desk.fair.copies(chore.paper)
  if copies > 1 {
    "{what_to_do} {copies} copies were printed, so find them all."
  } else {
    what_to_do
  }
}

view ChoreCard(chore: Chore) {
  spots: List<Spot> = if chore.remedy is :snip(extra) { extra } else { [] }
  verb = if spots.is_empty() { "Collected" } else { "Snipped" }

  <article class="pass-card" class.finishing={@finishing?.chore == chore}>
    <figure>
      <PassPicture
        class.loose={spots.is_empty()}
        pass={chore.paper.without(spots)}
        title={desk.fair.title}
        layout={desk.fair.layout}
      >
        for spot in spots {
          if chore.paper.tabs[spot] is some(mark) { <LooseTab spot={spot} mark={mark}/> }
        }
      </PassPicture>
    </figure>
    <div class="work">
      <header>
        if chore.paper.number is some(number) {
          <strong class="pass-number">"No. {number}"</strong>
        }
        <hgroup><h3>{chore.paper.name}</h3><p>{instruction(chore)}</p></hgroup>
        <button
          aria-label="{verb}: {chore.paper.description()}"
          disabled={pass_lists.rest_buttons.running}
          on.click={finish(chore)}
        >
          <Icon name={icons.check}/>{verb}
        </button>
      </header>
      <div class="row">
        <ReportButton paper={chore.paper}/>
        <small>"If it’s missing, or they won’t hand it over."</small>
      </div>
    </div>
  </article>
}

view LooseTab(spot: Spot, mark: Mark) {
  tab = cuts.tab_area(spot)

  <g class="loose">
    <g transform="translate(0 70)">
      <Tab spot={spot} mark={mark} place={desk.fair.layout.symbols}/>
    </g>
    <circle
      cx={tab.left + 75}
      cy={tab.top + 15}
      r="62"
      fill="#ffd21f"
      stroke="black"
      stroke-width="6"
    />
    <Icon name={icons.scissors} x={tab.left + 35} y={tab.top - 25} width="80" height="80"/>
  </g>
}
