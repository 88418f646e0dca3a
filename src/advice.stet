// The wasting rate that would bring the week's sludge age to its target. It's only a suggestion,
// and the supervisor still chooses what to order.
import json { Json }
import time { Date }
import server/db { Tx }
import server/http
import server/verbs { Verbs }
import ./access { Person }
import ./measures { Amount, Measure, Value }
import ./plant
import ./sludge_age { Figures, mass }
import ./targets { TargetDays }
import ./weeks { Week }

pub fn add_routes(edit router: http.Router<Text>) { router.query("GET /wasting-advice", show) }

// The rate is in m3/d, as the waste flow is.
pub data Known { rate: Value, reaches_target: Bool, counts_effluent: Bool }

pub type Reason = no_target | missing_reading | no_solids_held | waste_too_thin | over_limit
pub data Unknown { reason: Reason, missing: Measure? = none }

pub type Advice = known(Known) | unknown(Unknown)
pub Advice is Json { tag = :member("status") }

// Solves the age's formula for the waste flow, in whole numbers, so that it's only rounded once.
fn Advice.of(figures: Figures, target_days: TargetDays?) -> Advice {
  target = target_days else return :unknown(Unknown { reason: :no_target })
  solids = figures.mixed_liquor_solids else return lacks(:mixed_liquor_solids)
  volume = figures.aeration_volume else return lacks(:aeration_volume)
  waste_solids = figures.waste_solids else return lacks(:waste_solids)

  // As for an age, an effluent that wasn't read isn't counted.
  var effluent_solids: Value = 0, influent_flow: Value = 0
  if figures.effluent_solids is some(read) {
    effluent_solids = read
    influent_flow = figures.influent_flow else return lacks(:influent_flow)
  }

  if solids == 0 or volume == 0 { return :unknown(Unknown { reason: :no_solids_held }) }
  if waste_solids <= effluent_solids { return :unknown(Unknown { reason: :waste_too_thin }) }

  // The target is in tenths of a day, so it's met when `tenths` times what leaves comes to `held`.
  (tenths, held) = (i128(target.units), 10 * mass(volume, solids))
  by_effluent = tenths * mass(influent_flow, effluent_solids)
  counts_effluent = figures.effluent_solids is not none
  if by_effluent > held {
    return :known(Known { rate: 0, reaches_target: false, counts_effluent })
  }

  // What's wasted would otherwise have gone over the weirs, until more is wasted than comes in.
  hundredths = if held <= tenths * mass(influent_flow, waste_solids) {
    nearest(held - by_effluent, tenths * (waste_solids - effluent_solids).units)
  } else {
    nearest(held, tenths * waste_solids.units)
  }

  if hundredths > Measure.waste_flow.most.units { return :unknown(Unknown { reason: :over_limit }) }
  :known(Known { rate: Amount.units(Int(hundredths)), reaches_target: true, counts_effluent })
}

// A half goes up.
fn nearest(dividend: i128, divisor: i128) -> i128 { (2 * dividend + divisor) / (2 * divisor) }

fn lacks(measure: Measure) -> Advice {
  :unknown(Unknown { reason: :missing_reading, missing: measure })
}

pub data Report is Json { day: Date, week: Week, target_days: TargetDays?, advice: Advice }

pub fn of_day(edit tx: Tx, day: Date) -> Report {
  (week, target_days) = (weeks.of_day(edit tx, day), targets.days_on(edit tx, day))
  Report { day, week, target_days, advice: Advice.of(week.figures, target_days) }
}

fn show(_: Person, edit tx: Tx) -> Report { of_day(edit tx, plant.schedule().day_at(Clock.now())) }
