// Watching for leaves that are cool enough to collect dew.
import ../moisture
import ../units { Percent, Tenths, tenths }
import ./outdoors { Outdoors }
import ./voting { Reading }

// The controller starts to dry a bay when it's damp, hoping never to have to flag it.
pub type Risk = dry | damp | flagged

// Each risk begins at one margin and ends at a wider one, so that noise can't make it flicker.
pub const flag_margin: Tenths = 1.0
pub const unflag_margin: Tenths = 2.0
const damp_margin: Tenths = 2.0
pub const dry_margin: Tenths = 3.5

// Leaves that are warming are about this far behind the air.
const leaf_lag_minutes = 15

// A minute's warming is often under a tenth of a degree, so it's added up in finer steps.
pub type Thousandths = Decimal(3)

// The rules and the page go by `leaf`. The next minute's watch carries on from `unrounded_leaf`.
pub data Watch { leaf: Tenths, unrounded_leaf: Thousandths, dew_point: Tenths, risk: Risk }

// How far the leaves are thought to be above the dew point.
pub fn Watch.margin(self) -> Tenths { @leaf - @dew_point }

pub fn watch(
  earlier: Risk,
  earlier_leaf: Thousandths?,
  belief: Reading,
  outdoors: Outdoors,
  shade: Percent,
) -> Watch {
  claim (result.risk == :flagged)
    == (result.margin() <= 1.0 or (earlier == :flagged and result.margin() < 2.0))

  unrounded_leaf = next_leaf(earlier_leaf, belief.temperature + leaf_offset(outdoors, shade))
  leaf = tenths(F64(unrounded_leaf))
  dew_point = tenths(moisture.dew_point(F64(belief.temperature), F64(belief.humidity)))
  Watch { leaf, unrounded_leaf, dew_point, risk: next_risk(earlier, leaf - dew_point) }
}

// No sensor touches a leaf, so this is an estimate. Leaves are warmer than the air in the sun and
// cooler under a clear sky, and the shade screen softens both.
fn leaf_offset(outdoors: Outdoors, shade: Percent) -> Tenths {
  exposure = 1.0 - 0.6 * F64(shade) / 100.0
  clear_sky = 1.0 - 0.8 * F64(outdoors.cloud) / 100.0
  tenths(exposure * (0.004 * F64(outdoors.sun) - 1.8 * clear_sky))
}

// Dew forms when damp air warms faster than the leaves can. They cool slowly too, but it's safer to
// suppose that they cool at once.
fn next_leaf(earlier: Thousandths?, settled: Tenths) -> Thousandths {
  goal = Thousandths.units(settled.units * 100)
  leaf = earlier else return goal
  min(goal, leaf + Thousandths.units((goal - leaf).units / leaf_lag_minutes))
}

fn next_risk(earlier: Risk, margin: Tenths) -> Risk {
  if margin <= flag_margin or (earlier == :flagged and margin < unflag_margin) { return :flagged }
  if margin <= damp_margin or (earlier != :dry and margin < dry_margin) { return :damp }
  :dry
}
