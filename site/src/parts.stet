// Small pieces that several screens draw.
import text_search
import widgets/combobox
import ../../share/grams { Grams }
import ../../share/terms { Preciousness, Stage }
import ../../src/cards { Card }
import ../../src/species { ListedSpecies, Names }

pub view SpeciesName(names: Names) {
  <span class="species">
    if not names.common.is_empty() { "{names.common} " }
    <i>{names.scientific}</i>
  </span>
}

pub fn short_name(names: Names) -> Text {
  if names.common.is_empty() { names.scientific } else { names.common }
}

pub fn species_option(listed: ListedSpecies) -> combobox.Option {
  Names { scientific, common } = listed.names
  label = if common.is_empty() { scientific } else { "{common} ({scientific})" }
  combobox.Option { value: listed.id, label }
}

pub fn species_options(all: [ListedSpecies], search: Str) -> List<combobox.Option> {
  all
    .map(listed => species_option(listed))
    .filter(option => text_search.contains(option.label, search))
}

pub view PreciousnessBadge(preciousness: Preciousness) {
  <span
    class="badge preciousness"
    class.success={preciousness is :fragments | :broken}
    class.warning={preciousness is :intact}
    class.danger={preciousness is :last_intact}
  >
    {preciousness.label}
  </span>
}

pub view StageBadge(stage: Stage) {
  <span
    class="badge stage"
    class.hue-1={stage is :submitted}
    class.warning={stage is :with_chair}
    class.success={stage is :approved}
    class.danger={stage is :declined}
  >
    {stage.label}
  </span>
}

// A bar for the part of a specimen that's above its reserve, since most samples would be too thin
// to see beside the whole weight. `asked` is a sample that's being considered. `with_reserve` draws
// the whole weight instead.
pub view Gauge(card: Card, asked: Grams = 0, with_reserve: Bool = false) {
  live whole = if with_reserve { card.weight } else { card.weight - card.reserve }
  live fitting = min(asked, card.available)

  <span class="gauge" aria-hidden="true">
    if with_reserve {
      <span class="reserve" style.width="{percent(card.reserve, @whole)}%"></span>
    }
    <span class="available" style.width="{percent(card.available - @fitting, @whole)}%"></span>
    <span
      class="asked"
      class.too-much={asked > card.available}
      style.width="{percent(@fitting, @whole)}%"
    ></span>
    <span class="promised" style.width="{percent(card.promised, @whole)}%"></span>
  </span>
}

// This rounds up, so that the smallest sample still shows.
fn percent(part: Grams, whole: Grams) -> Int {
  if whole > 0 { (part.units * 100).ceil_div(whole.units) } else { 0 }
}
