// The wasting rate that would bring the week's sludge age to its target. It's only a suggestion,
// and the supervisor still chooses what to order.
import json { Json }
import time { Date }
import server/db { Tx }
import server/http
import server/verbs { Verbs }
import ./access { Person }
import ./figures { Figures }
import ./measures { Amount, Measure, Value }
import ./plant
import ./sludge_age { SludgeAge, grams_held, grams_leaving, mass }
import ./targets { TargetDays }
import ./weeks { Week }

pub fn add_routes(edit router: http.Router<Text>) { router.query("GET /wasting-advice", show) }

// The rate is in m3/d, as the waste flow is.
pub data Known { rate: Value, reaches_target: Bool, counts_effluent: Bool }

pub type Reason = no_target | missing_reading | no_solids_held | waste_too_thin | over_limit
pub data Unknown { reason: Reason, missing: Measure? = none }

pub type Advice = known(Known) | unknown(Unknown)
pub Advice is Json { tag = :member("status") }

// Returns the first reading that the advice needs and the figures don't have.
spec fn first_missing(figures: Figures) -> Measure? {
  if figures.mixed_liquor_solids is none { return :mixed_liquor_solids }
  if figures.aeration_volume is none { return :aeration_volume }
  if figures.waste_solids is none { return :waste_solids }
  if figures.effluent_solids is not none and figures.influent_flow is none { return :influent_flow }
  none
}

// This is positive if the age would be above the target, and zero if it would be exactly on it, at
// a waste flow of `flow / parts` hundredths of a m3/d. It's the age's formula, multiplied out.
spec fn excess_age(figures: Figures, target: TargetDays, flow: Int, parts: Int) -> Int {
  effluent_flow = max((figures.influent_flow else 0).units * parts - flow, 0)
  leaving = flow * (figures.waste_solids else 0).units
    + effluent_flow * (figures.effluent_solids else 0).units
  10 * grams_held(figures) * parts - target.units * leaving
}

// The limit for a waste flow is 100,000,000 m3/d. This is the least flow that rounds to more than
// that, which is 100,000,000.005, in halves of a hundredth.
spec fn least_over_limit() -> Int { 2 * 100 * 100_000_000 + 1 }

spec fn first_reason(figures: Figures, target_days: TargetDays?) -> Reason? {
  target = target_days else return :no_target
  if first_missing(figures) is not none { return :missing_reading }
  if figures.mixed_liquor_solids == 0 or figures.aeration_volume == 0 { return :no_solids_held }
  if figures.waste_solids == 0 { return :waste_too_thin }
  if figures.waste_solids is some(waste)
      and figures.effluent_solids is some(effluent)
      and waste <= effluent {
    return :waste_too_thin
  }

  if excess_age(figures, target, least_over_limit(), 2) >= 0 { return :over_limit }
  none
}

// Solves the age's formula for the waste flow, in whole numbers, so that it's only rounded once.
fn Advice.of(figures: Figures, target_days: TargetDays?) -> Advice {
  claim never panics
  claim (result is :known(_)) == (first_reason(figures, target_days) is none)
  claim if result is :unknown(why) {
    first_reason(figures, target_days) == why.reason
      and why.missing == if why.reason == :missing_reading { first_missing(figures) } else { none }
  }

  claim if result is :known(known) {
    known.counts_effluent == (figures.effluent_solids is not none)
  }

  // The target is out of reach exactly when the age is below it with nothing wasted. Otherwise it's
  // met within half a hundredth of the rate, and a half goes up.
  claim if result is :known(known) and target_days is some(target) {
    known.reaches_target == (excess_age(figures, target, 0, 1) >= 0)
      and if known.reaches_target {
        excess_age(figures, target, 2 * known.rate.units - 1, 2) >= 0
          and excess_age(figures, target, 2 * known.rate.units + 1, 2) < 0
      } else {
        known.rate == 0
      }
  }

  target = target_days else return :unknown(Unknown { reason: :no_target })
  solids = figures.mixed_liquor_solids else return lacks(:mixed_liquor_solids)
  volume = figures.aeration_volume else return lacks(:aeration_volume)
  waste_solids = figures.waste_solids else return lacks(:waste_solids)

  // As for an age, an effluent that wasn't read isn't counted.
  var effluent_solids: Value = 0, influent_flow: Value = 0
  if figures.effluent_solids is some(read) {
    effluent_solids = read
    influent_flow = figures.influent_flow else return lacks(:influent_flow)
  }

  if solids == 0 or volume == 0 { return :unknown(Unknown { reason: :no_solids_held }) }
  if waste_solids <= effluent_solids { return :unknown(Unknown { reason: :waste_too_thin }) }

  // The target is in tenths of a day, so it's met when `tenths` times what leaves comes to `held`.
  (tenths, held) = (i128(target.units), 10 * mass(volume, solids))
  by_effluent = tenths * mass(influent_flow, effluent_solids)
  counts_effluent = figures.effluent_solids is not none
  if by_effluent > held {
    return :known(Known { rate: 0, reaches_target: false, counts_effluent })
  }

  // What's wasted would otherwise have gone over the weirs, until more is wasted than comes in.
  hundredths = if held <= tenths * mass(influent_flow, waste_solids) {
    nearest(held - by_effluent, tenths * (waste_solids - effluent_solids).units)
  } else {
    nearest(held, tenths * waste_solids.units)
  }

  // The exact flow is within half a hundredth, so it rounds to over the limit just if this is.
  prove excess_age(figures, target, 2 * hundredths - 1, 2) >= 0
  prove excess_age(figures, target, 2 * hundredths + 1, 2) < 0
  proof more_wasting_lowers_the_age(figures, target, 2 * hundredths + 1, least_over_limit(), 2)
  if hundredths > Measure.waste_flow.most.units { return :unknown(Unknown { reason: :over_limit }) }
  :known(Known { rate: Amount.units(Int(hundredths)), reaches_target: true, counts_effluent })
}

// A half goes up.
fn nearest(dividend: i128, divisor: i128) -> i128 {
  require dividend >= 0, divisor > 0
  claim result >= 0 and (2 * result - 1) * divisor <= 2 * dividend < (2 * result + 1) * divisor

  (2 * dividend + divisor) / (2 * divisor)
}

fn lacks(measure: Measure) -> Advice {
  :unknown(Unknown { reason: :missing_reading, missing: measure })
}

// So only one flow gives the target age.
proof fn more_wasting_lowers_the_age(
  figures: Figures,
  target: TargetDays,
  less: Int,
  more: Int,
  parts: Int,
) {
  require (figures.waste_solids else 0) > (figures.effluent_solids else 0)
  claim if less < more {
    excess_age(figures, target, less, parts) > excess_age(figures, target, more, parts)
  }
}

// This lets two flows be compared in the same parts of a hundredth.
proof fn finer_parts(figures: Figures, target: TargetDays, flow: Int, parts: Int, times: Int) {
  require times > 0
  claim excess_age(figures, target, flow * times, parts * times)
    == excess_age(figures, target, flow, parts) * times
}

// Any flow that gives exactly the target age is within half a hundredth of the suggested rate.
pub proof fn rate_is_near_the_exact_flow(
  figures: Figures,
  target: TargetDays,
  flow: Int,
  parts: Int,
) {
  require flow >= 0, parts > 0, excess_age(figures, target, flow, parts) == 0
  claim if Advice.of(figures, target) is :known(known) {
    known.reaches_target
      and (2 * known.rate.units - 1) * parts <= 2 * flow < (2 * known.rate.units + 1) * parts
  }

  if Advice.of(figures, target) is :known(known) {
    (low, high) = (2 * known.rate.units - 1, 2 * known.rate.units + 1)
    finer_parts(figures, target, 0, 1, parts)
    more_wasting_lowers_the_age(figures, target, 0, flow, parts)
    finer_parts(figures, target, flow, parts, 2)
    finer_parts(figures, target, low, 2, parts)
    finer_parts(figures, target, high, 2, parts)
    more_wasting_lowers_the_age(figures, target, 2 * flow, low * parts, 2 * parts)
    more_wasting_lowers_the_age(figures, target, high * parts, 2 * flow, 2 * parts)
  }
}

// A crew that pumps less than is suggested never sees an age below the target on the same figures,
// and one that pumps more never sees an age above it. This goes by the code that shows the age.
pub proof fn sheet_bears_out_the_advice(figures: Figures, target: TargetDays, pumped: Value) {
  claim if Advice.of(figures, target) is :known(known)
      and SludgeAge.of(Figures { ..figures, waste_flow: pumped }) is :known(age) {
    (if pumped < known.rate { age.days >= target })
      and (if pumped > known.rate { age.days <= target })
  }

  if Advice.of(figures, target) is :known(known) {
    more_wasting_lowers_the_age(figures, target, 2 * pumped.units, 2 * known.rate.units - 1, 2)
    more_wasting_lowers_the_age(figures, target, 2 * known.rate.units + 1, 2 * pumped.units, 2)

    // Those were in half hundredths, and the sheet is in whole ones.
    finer_parts(figures, target, pumped.units, 1, 2)
    excess = excess_age(figures, target, pumped.units, 1)
    prove if pumped < known.rate { excess > 0 }
    prove if pumped > known.rate { excess < 0 }
    prove excess
      == 10 * grams_held(figures)
        - target.units * grams_leaving(Figures { ..figures, waste_flow: pumped })
  }
}

pub data Report is Json { day: Date, week: Week, target_days: TargetDays?, advice: Advice }

pub fn of_day(edit tx: Tx, day: Date) -> Report {
  // Advice can't issue an order, or cut one short.
  claim never uses access.orders_by
  claim never uses access.early_expiries

  // The advice is worked out from the figures and the target that are shown with it.
  claim if succeeds {
    result.day == day and result.advice == Advice.of(result.week.figures, result.target_days)
  }

  (week, target_days) = (weeks.of_day(edit tx, day), targets.days_on(edit tx, day))
  Report { day, week, target_days, advice: Advice.of(week.figures, target_days) }
}

fn show(_: Person, edit tx: Tx) -> Report { of_day(edit tx, plant.schedule().day_at(Clock.now())) }
