// A day together with the six before it. One day's sludge age swings with that day's wasting, so a
// week's is the better guide.
import json { Json }
import time { Date }
import server/db { Tx }
import ./figures { Figures, figure_in }
import ./means { Mean, count_of, is_mean }
import ./measures { Measure, Value }
import ./readings
import ./sludge_age { SludgeAge, Unknown }

// How many of the week's days each of its figures is from.
pub data DaysRead is Json {
  mixed_liquor_solids: Int,
  return_solids: Int,
  waste_solids: Int,
  effluent_solids: Int,
  influent_flow: Int,
  return_flow: Int,
  waste_flow: Int,
  aeration_volume: Int,
}

fn DaysRead.by_measure(days: pure fn(Measure) -> Int) -> DaysRead {
  DaysRead {
    mixed_liquor_solids: days(:mixed_liquor_solids),
    return_solids: days(:return_solids),
    waste_solids: days(:waste_solids),
    effluent_solids: days(:effluent_solids),
    influent_flow: days(:influent_flow),
    return_flow: days(:return_flow),
    waste_flow: days(:waste_flow),
    aeration_volume: days(:aeration_volume),
  }
}

spec fn days_in(days_read: DaysRead, measure: Measure) -> Int {
  match measure {
    :settled_volume => 0
    :mixed_liquor_solids => days_read.mixed_liquor_solids
    :return_solids => days_read.return_solids
    :waste_solids => days_read.waste_solids
    :effluent_solids => days_read.effluent_solids
    :influent_flow => days_read.influent_flow
    :return_flow => days_read.return_flow
    :waste_flow => days_read.waste_flow
    :aeration_volume => days_read.aeration_volume
  }
}

// Returns the figures for `measure` of those days that have one.
spec fn day_figures(days: [Figures], measure: Measure) -> [Value] {
  days.filter_map(day => figure_in(day, measure))
}

pub data Week is Json { figures: Figures, days_read: DaysRead, sludge_age: SludgeAge }

const no_solids_left: SludgeAge = :unknown(Unknown { reason: :no_solids_left })

pub fn Week.of(days: [Figures]) -> Week {
  require days.size == 7
  claim every measure: Measure {
    is_mean(figure_in(result.figures, measure), measure, day_figures(days, measure))
      and days_in(result.days_read, measure) == count_of(measure, day_figures(days, measure))
  }

  claim result.sludge_age
    == if every day in days { SludgeAge.of(day) == no_solids_left } {
      no_solids_left
    } else {
      SludgeAge.of(result.figures)
    }

  figures = Figures.by_measure(measure => mean(days, measure).figure)
  days_read = DaysRead.by_measure(measure => mean(days, measure).count)

  // The means could pair one day's flow with another's solids, and so show solids that never left.
  none_left = days.all(day => SludgeAge.of(day) == no_solids_left)
  Week {
    figures,
    days_read,
    sludge_age: if none_left { no_solids_left } else { SludgeAge.of(figures) },
  }
}

fn mean(days: [Figures], measure: Measure) -> Mean {
  claim is_mean(result.figure, measure, day_figures(days, measure))
  claim result.count == count_of(measure, day_figures(days, measure))

  Mean.of(measure, days.filter_map(day => day.get(measure)))
}

// A day whose mixed liquor solids or waste solids are zero leaves the week's as they'd be if it
// hadn't been read.
pub proof fn a_zero_never_lowers_a_weeks_solids(
  earlier: [Figures],
  day: Figures,
  later: [Figures],
) {
  require earlier.size + later.size == 6

  spec unread = Week.of(earlier + [Figures {}] + later).figures
  spec with_day = Week.of(earlier + [day] + later).figures
  claim if day.mixed_liquor_solids == 0 and unread.mixed_liquor_solids is some(figure) {
    with_day.mixed_liquor_solids == figure
  }

  claim if day.waste_solids == 0 and unread.waste_solids is some(figure) {
    with_day.waste_solids == figure
  }

  if day.mixed_liquor_solids == 0 {
    zero_leaves_a_weeks_figure(earlier, day, later, :mixed_liquor_solids)
  }

  if day.waste_solids == 0 {
    zero_leaves_a_weeks_figure(earlier, day, later, :waste_solids)
  }
}

proof fn zero_leaves_a_weeks_figure(
  earlier: [Figures],
  day: Figures,
  later: [Figures],
  measure: Measure,
) {
  require earlier.size + later.size == 6, figure_in(day, measure) == 0
  require measure is :mixed_liquor_solids | :waste_solids

  spec unread = mean(earlier + [Figures {}] + later, measure).figure
  spec with_day = mean(earlier + [day] + later, measure).figure
  claim unread is none or with_day == unread

  (before, after) = (day_figures(earlier, measure), day_figures(later, measure))
  prove day_figures(earlier + [Figures {}] + later, measure) == before + after
  prove day_figures(earlier + [day] + later, measure) == before + [Value(0)] + after
  means.zero_leaves_the_mean(measure, before, after, unread, with_day)
}

pub fn first_day(last: Date) -> Date {
  last.plus_days(-6) else panic("the day is long after the year 0")
}

fn figures_on(edit tx: Tx, day: Date) -> Figures {
  Figures.of(readings.of_day(edit tx, day), readings.aeration_volume_on(edit tx, day))
}

// Returns the figures of the six days before `day`, oldest first.
pub fn days_before(edit tx: Tx, day: Date) -> List<Figures> {
  first_day(day).through(day)[..6].map(earlier => figures_on(edit tx, earlier))
}

pub fn of_day(edit tx: Tx, day: Date) -> Week {
  Week.of(first_day(day).through(day).map(each_day => figures_on(edit tx, each_day)))
}
