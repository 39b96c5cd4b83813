// Small pieces that several screens draw.
import ../../share/grams { Grams }
import ../../share/terms { Standing }
import ../../src/cards { Card }
import ../../src/species { Names }

pub view SpeciesName(names: Names) {
  <span class="species">
    if not names.common.is_empty() { "{names.common} " }
    <i>{names.scientific}</i>
  </span>
}

pub fn short_name(names: Names) -> Text {
  if names.common.is_empty() { names.scientific } else { names.common }
}

pub view StandingBadge(standing: Standing) {
  <span
    class="badge standing"
    class.success={standing is :fragments | :broken}
    class.warning={standing is :intact}
    class.danger={standing is :last_intact}
  >
    {standing.label}
  </span>
}

// A bar for the part of a specimen that's above its reserve, since most samples would be too thin
// to see beside the whole weight. `asked` is a sample that's being considered.
pub view Gauge(card: Card, asked: Grams = 0) {
  live above_reserve = card.weight - card.reserve
  live fitting = min(asked, card.spare)

  <div
    class="gauge"
    role="img"
    aria-label="{grams.text(card.spare)} to spare, of {grams.text(@above_reserve)} above the reserve"
  >
    <span class="reserve"></span>
    <span class="track">
      <span class="spare" style.width="{percent(card.spare - @fitting, @above_reserve)}%"></span>
      <span
        class="asked"
        class.too-much={asked > card.spare}
        style.width="{percent(@fitting, @above_reserve)}%"
      ></span>
      <span class="promised" style.width="{percent(card.promised, @above_reserve)}%"></span>
    </span>
  </div>
}

// This rounds up, so that the smallest sample still shows.
fn percent(part: Grams, whole: Grams) -> Int {
  if whole > 0 { (part.units * 100).ceil_div(whole.units) } else { 0 }
}
