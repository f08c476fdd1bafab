import icons { Icon }
import ../controls { Choices, Heading }
import ../desk
import ../drawings/shapes { Swatch }
import ../preview { Preview }
import ../rules/edge { Spot }
import ../rules/names
import ../rules/pass { Format }
import ../rules/sizing { Obstacle }
import ./zone_dialog { ZoneDialog }

pub view Zones() {
  var editing: Spot? = none

  <div class="beside-preview">
    <section class="work">
      <Heading title="Name your zones">
        "Each zone owns one spot on the edge of every pass. A tab there lets the wearer in, and a gap keeps them out."
      </Heading>
      <ol class="spots">
        for spot in 0..desk.fair.format.spots {
          <li><SpotTile spot={spot} on.open={@editing = spot}/></li>
        }
      </ol>
      <Formats/>
      <label>
        "Name of the fair"
        <input
          maxlength={names.Kind.fair.most_letters}
          value={desk.fair.title}
          on.input={desk.set_title(value)}
          on.change={desk.set_title(names.tidy(value))}
        />
      </label>
    </section>
    <Preview layout={desk.fair.layout}/>
  </div>
  if @editing is some(spot) {
    <ZoneDialog key={spot} spot={spot} on.close={@editing = none}/>
  }
}

view SpotTile(spot: Spot, on.open) {
  slot = desk.fair.edge.slots[spot]

  <button
    class="spot"
    class.vacant={slot is not :open(_)}
    disabled={slot is :retired(_)}
    on.click={on.open()}
  >
    <b>"{spot + 1} "</b>
    match slot {
      :open(zone) => {
        wearers = desk.passes.count(pass => pass.keeps(spot))
        <Swatch mark={zone.mark}/>
        <span>
          <strong>"{zone.mark.name} "</strong><small>{wearers.with_noun("person", "people")}</small>
        </span>
      }
      :spare => {
        <Icon name={icons.plus}/>
        <span>
          <strong>"Add a zone "</strong><small>"Spare, so cut off"</small>
        </span>
      }
      :retired(mark) => {
        <Icon name={icons.lock}/>
        <span><strong>"Retired "</strong><small>"{mark.name} tabs may still be worn"</small></span>
      }
    }
  </button>
}

view Formats() {
  <div class="stack">
    <Choices label="Pass size">
      for format in Format.all {
        <button
          class="two-lines"
          aria-pressed={format == desk.fair.format}
          disabled={sizing.obstacle(desk.fair.edge, format) is not none}
          on.click={desk.set_format(format)}
        >
          "{format.spots} spots " <small>{format.stated_size()}</small>
        </button>
      }
    </Choices>
    if not desk.moves.is_empty() {
      <p class="notice moves" role="status">
        for move in desk.moves key move.to {
          <strong>"{move.name} moved from spot {move.from + 1} to spot {move.to + 1}. "</strong>
        }
        "If you’ve printed the gate cards, print them again."
      </p>
    }
    for format in Format.all {
      if sizing.obstacle(desk.fair.edge, format) is some(obstacle) {
        <p class="obstacle">{explanation(obstacle, format)}</p>
      }
    }
    <small>
      "A wider pass adds spots on the right, and moves no tab. A narrower one moves the zones past its last spot into its spare spots, unless their tabs have been printed."
    </small>
  </div>
}

fn explanation(obstacle: Obstacle, format: Format) -> Text {
  match obstacle {
    :too_many_zones(count) => "{count} zones won’t fit on {format.spots} spots."
    :printed_zones(spots) => {
      zones = spots.filter_map(spot => desk.fair.edge.zone(spot)?.mark.name).join(", ")
      "{format.spots} spots would move printed tabs, which may still be worn: {zones}."
    }
    :retired_spots(spots) => {
      places = spots.map(spot => "spot {spot + 1}").join(", ")
      "{format.spots} spots would put a zone in a retired spot, whose tabs may still be worn: {places}."
    }
  }
}
