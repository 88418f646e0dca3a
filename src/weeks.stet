// A day together with the six before it. One day's sludge age swings with that day's wasting, so a
// week's is the better guide.
import json { Json }
import time { Date }
import server/db { Tx }
import ./figures { Figures }
import ./measures { Amount, Value }
import ./readings
import ./sludge_age { SludgeAge, Unknown }

// How many of the week's days each of its figures is from.
pub data DaysRead is Json {
  mixed_liquor_solids: Int,
  return_solids: Int,
  waste_solids: Int,
  effluent_solids: Int,
  influent_flow: Int,
  return_flow: Int,
  waste_flow: Int,
  aeration_volume: Int,
}

pub data Week is Json { figures: Figures, days_read: DaysRead, sludge_age: SludgeAge }

const no_solids_left: SludgeAge = :unknown(Unknown { reason: :no_solids_left })

pub fn Week.of(days: [Figures]) -> Week {
  require days.size == 7
  claim is_mean_of_sludge(
    result.figures.mixed_liquor_solids,
    result.days_read.mixed_liquor_solids,
    days.map(day => day.mixed_liquor_solids),
  )
  claim is_mean(
    result.figures.return_solids,
    result.days_read.return_solids,
    days.map(day => day.return_solids),
  )
  claim is_mean_of_sludge(
    result.figures.waste_solids,
    result.days_read.waste_solids,
    days.map(day => day.waste_solids),
  )
  claim is_mean(
    result.figures.effluent_solids,
    result.days_read.effluent_solids,
    days.map(day => day.effluent_solids),
  )
  claim is_mean(
    result.figures.influent_flow,
    result.days_read.influent_flow,
    days.map(day => day.influent_flow),
  )
  claim is_mean(
    result.figures.return_flow,
    result.days_read.return_flow,
    days.map(day => day.return_flow),
  )
  claim is_mean(
    result.figures.waste_flow,
    result.days_read.waste_flow,
    days.map(day => day.waste_flow),
  )
  claim is_mean(
    result.figures.aeration_volume,
    result.days_read.aeration_volume,
    days.map(day => day.aeration_volume),
  )
  claim result.sludge_age
    == if every day in days { SludgeAge.of(day) == no_solids_left } {
      no_solids_left
    } else {
      SludgeAge.of(result.figures)
    }

  mixed_liquor_solids = Mean.of_sludge(days.map(day => day.mixed_liquor_solids))
  return_solids = Mean.of(days.map(day => day.return_solids))
  waste_solids = Mean.of_sludge(days.map(day => day.waste_solids))
  effluent_solids = Mean.of(days.map(day => day.effluent_solids))
  influent_flow = Mean.of(days.map(day => day.influent_flow))
  return_flow = Mean.of(days.map(day => day.return_flow))
  waste_flow = Mean.of(days.map(day => day.waste_flow))
  aeration_volume = Mean.of(days.map(day => day.aeration_volume))
  figures = Figures {
    mixed_liquor_solids: mixed_liquor_solids.figure,
    return_solids: return_solids.figure,
    waste_solids: waste_solids.figure,
    effluent_solids: effluent_solids.figure,
    influent_flow: influent_flow.figure,
    return_flow: return_flow.figure,
    waste_flow: waste_flow.figure,
    aeration_volume: aeration_volume.figure,
  }

  days_read = DaysRead {
    mixed_liquor_solids: mixed_liquor_solids.days,
    return_solids: return_solids.days,
    waste_solids: waste_solids.days,
    effluent_solids: effluent_solids.days,
    influent_flow: influent_flow.days,
    return_flow: return_flow.days,
    waste_flow: waste_flow.days,
    aeration_volume: aeration_volume.days,
  }

  // The means could pair one day's flow with another's solids, and so show solids that never left.
  none_left = days.all(day => SludgeAge.of(day) == no_solids_left)
  Week {
    figures,
    days_read,
    sludge_age: if none_left { no_solids_left } else { SludgeAge.of(figures) },
  }
}

// Says whether `mean` is that of the figures that exist, to the nearest hundredth, where a half
// goes up, and `count` is how many there are. There's no mean if there are none.
spec fn is_mean(mean: Value?, count: Int, figures: [Value?]) -> Bool {
  if count != figures.count(figure => figure is not none) { return false }
  value = mean else return count == 0
  total = figures.sum(figure => (figure else 0).units)
  (2 * value.units - 1) * count <= 2 * total < (2 * value.units + 1) * count
}

// The same, but without the zeros, unless there's nothing else.
spec fn is_mean_of_sludge(mean: Value?, count: Int, figures: [Value?]) -> Bool {
  if figures.any(figure => figure is some(value) and value > 0) {
    is_mean(mean, count, figures.filter(figure => figure != 0))
  } else {
    is_mean(mean, count, figures)
  }
}

data Mean { figure: Value?, days: Int }

fn Mean.of(figures: [Value?]) -> Mean {
  claim is_mean(result.figure, result.days, figures)

  var total: Amount = 0, days = 0
  for figure in figures {
    total += figure else continue
    days += 1
  }

  Mean { figure: if days == 0 { none } else { total.div(days, :half_up) }, days }
}

// As in a day's mean, zeros for a sludge's solids only count if there's nothing else.
fn Mean.of_sludge(figures: [Value?]) -> Mean {
  claim is_mean_of_sludge(result.figure, result.days, figures)

  without_zeros = Mean.of(figures.filter(figure => figure != 0))
  if without_zeros.days > 0 { without_zeros } else { Mean.of(figures) }
}

// A day whose mixed liquor solids or waste solids are zero leaves the week's as they'd be if it
// hadn't been read.
pub proof fn a_zero_never_lowers_a_weeks_solids(
  earlier: [Figures],
  day: Figures,
  later: [Figures],
) {
  require earlier.size + later.size == 6

  spec unread = Week.of(earlier + [Figures {}] + later).figures
  spec with_day = Week.of(earlier + [day] + later).figures
  claim if day.mixed_liquor_solids == 0 and unread.mixed_liquor_solids is some(figure) {
    with_day.mixed_liquor_solids == figure
  }

  claim if day.waste_solids == 0 and unread.waste_solids is some(figure) {
    with_day.waste_solids == figure
  }

  if day.mixed_liquor_solids == 0 {
    (before, after) = (
      earlier.map(other => other.mixed_liquor_solids),
      later.map(other => other.mixed_liquor_solids),
    )
    prove (earlier + [Figures {}] + later).map(other => other.mixed_liquor_solids)
      == before + [none] + after
    prove (earlier + [day] + later).map(other => other.mixed_liquor_solids)
      == before + [some(Value(0))] + after
    zero_leaves_the_mean(before, after)
  }

  if day.waste_solids == 0 {
    (before, after) =
      (earlier.map(other => other.waste_solids), later.map(other => other.waste_solids))
    prove (earlier + [Figures {}] + later).map(other => other.waste_solids)
      == before + [none] + after
    prove (earlier + [day] + later).map(other => other.waste_solids)
      == before + [some(Value(0))] + after
    zero_leaves_the_mean(before, after)
  }
}

proof fn zero_leaves_the_mean(earlier: [Value?], later: [Value?]) {
  require earlier.size + later.size == 6
  claim if Mean.of_sludge(earlier + [none] + later).figure is some(figure) {
    Mean.of_sludge(earlier + [some(Value(0))] + later).figure == figure
  }

  (unread, with_zero) = (earlier + [none] + later, earlier + [some(Value(0))] + later)
  (a, b) = (unread.filter(figure => figure != 0), with_zero.filter(figure => figure != 0))
  prove a.count(figure => figure is not none) == b.count(figure => figure is not none)
  prove a.sum(figure => (figure else 0).units) == b.sum(figure => (figure else 0).units)
  prove Mean.of(a) == Mean.of(b)
  if Mean.of(a).days == 0 {
    prove every figure in unread { (figure else 0) == 0 }
    prove unread.sum(figure => (figure else 0).units) == 0
    prove with_zero.sum(figure => (figure else 0).units) == 0
  }
}

pub fn first_day(last: Date) -> Date {
  last.plus_days(-6) else panic("the day is long after the year 0")
}

fn figures_on(edit tx: Tx, day: Date) -> Figures {
  Figures.of(readings.of_day(edit tx, day), readings.aeration_volume_on(edit tx, day))
}

// Returns the figures of the six days before `day`, oldest first.
pub fn days_before(edit tx: Tx, day: Date) -> List<Figures> {
  first_day(day).through(day)[..6].map(earlier => figures_on(edit tx, earlier))
}

pub fn of_day(edit tx: Tx, day: Date) -> Week {
  Week.of(first_day(day).through(day).map(each_day => figures_on(edit tx, each_day)))
}
