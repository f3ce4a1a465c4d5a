// Turns one apartment's outages into hardship points for the people who lived there.
import time { Date }
import ./case_file { Condition, Outage, Plan, Severity, Tenancy }

// Points are counted in whole parts. 377,580 divides by the length of any month, and 2,520 by any
// number of roommates up to ten, so those shares are exact.
pub const parts_per_point = 377_580 * 2520

// Both ends are included.
pub data Span { from: Date, to: Date } where from <= to

pub fn period_of(plan: Plan) -> Span {
  claim result.from == plan.from and result.to == plan.to

  Span { from: plan.from, to: plan.to }
}

pub fn Span.has(self, date: Date) -> Bool {
  claim result == not (date < @from or @to < date)

  @from <= date <= @to
}

pub fn Span.overlap(self, from: Date, to: Date) -> Span? {
  first = if from > @from { from } else { @from }
  last = if to < @to { to } else { @to }
  if first <= last { Span { from: first, to: last } } else { none }
}

// The days of this span that the tenancy covers, if there are any.
pub fn Span.during(self, tenancy: Tenancy) -> Span? { @overlap(tenancy.from, tenancy.to else @to) }

pub type Lack = heat | water | both

// What one person went through. Each bad day is in one of the first three counts, and also in
// `days_shared` if a roommate was there.
pub data Hardship {
  parts: i128 = 0,
  days_without_heat: Int = 0,
  days_without_water: Int = 0,
  days_without_both: Int = 0,
  days_shared: Int = 0,
}

pub fn Hardship.add(edit self, other: Hardship) {
  @parts += other.parts
  @days_without_heat += other.days_without_heat
  @days_without_water += other.days_without_water
  @days_without_both += other.days_without_both
  @days_shared += other.days_shared
}

pub type Points = Decimal(2)

// Rounded for reading. The amounts come from the exact points.
pub fn points_for(suffered: Hardship) -> Points {
  Points.from_ratio(Int(suffered.parts), parts_per_point, :half_up)
    else panic("a point has more than 100 parts")
}

// What the apartment lacked on that date. It makes no difference how many outages report it.
fn lack_on(date: Date, outages: [Outage]) -> Lack? {
  match (is_out(:no_heat, date, outages), is_out(:no_water, date, outages)) {
    (true, true) => :both
    (true, false) => :heat
    (false, true) => :water
    (false, false) => none
  }
}

fn is_out(condition: Condition, date: Date, outages: [Outage]) -> Bool {
  outages.any(outage => outage.condition == condition and outage.from <= date <= outage.to)
}

// A day is its share of its own month, so every whole month earns exactly the plan's points.
fn parts_for(lack: Lack, date: Date, severity: Severity) -> Int {
  claim result >= 0

  points = match lack {
    :heat => severity.no_heat
    :water => severity.no_water
    :both => severity.no_heat_or_water
  }

  Int(points) * (parts_per_point / time.days_in_month(date.year, date.month))
}

// The days of a span, by their numbers.
pub spec fn days_of(span: Span) -> List<Int> {
  range_list(time.epoch_day(span.from), time.epoch_day(span.to) + 1)
}

pub spec fn date_of(day: Int) -> Date { time.date_of_epoch_day(day) }

pub spec fn is_reported(condition: Condition, date: Date, outages: [Outage]) -> Bool {
  any each in outages { each.condition == condition and each.from <= date <= each.to }
}

// The apartment's whole hardship on one day, in parts.
pub spec fn worth(date: Date, outages: [Outage], severity: Severity) -> Int {
  claim result >= 0

  is_cold = is_reported(:no_heat, date, outages)
  is_dry = is_reported(:no_water, date, outages)
  point = parts_per_point / time.days_in_month(date.year, date.month)
  if is_cold and is_dry { return severity.no_heat_or_water * point }
  if is_cold { return severity.no_heat * point }
  if is_dry { severity.no_water * point } else { 0 }
}

pub spec fn was_home(spans: [Span], date: Date) -> Bool {
  any span in spans { span.has(date) }
}

pub spec fn split(parts: Int, sharers: Int) -> Int {
  if sharers > 0 { parts / sharers } else { 0 }
}

// One resident's equal part of a day's hardship, if they were there.
pub spec fn share_on(
  date: Date,
  spans: [Span],
  outages: [Outage],
  residents: [List<Span>],
  severity: Severity,
) -> Int {
  if not was_home(spans, date) { return 0 }
  split(worth(date, outages, severity), residents.count(each => was_home(each, date)))
}

// Returns each resident's hardship during `period`. A resident is the spans when they lived there,
// which may overlap.
pub fn in_apartment(
  outages: [Outage],
  residents: [List<Span>],
  period: Span,
  severity: Severity,
) -> List<Hardship> {
  claim result.size == residents.size

  // Each day counts once at most, whoever the residents are and however many.
  claim result.sum(each => each.parts)
    <= days_of(period).sum(day => worth(date_of(day), outages, severity))
  claim every i, each in result {
    each.parts == days_of(period)
      .sum(day => share_on(date_of(day), residents[i], outages, residents, severity))
  }

  var hardships = List.filled(residents.size, Hardship {})
  first = period.from.day_number()
  for day in first..period.to.day_number() + 1 {
    invariant hardships.size == residents.size
    invariant hardships.sum(each => each.parts)
      <= range_list(first, day).sum(each => worth(date_of(each), outages, severity))
    invariant every i, found in hardships {
      found.parts == range_list(first, day)
        .sum(each => share_on(date_of(each), residents[i], outages, residents, severity))
    }

    date = Date.from_day_number(day)
    lack = lack_on(date, outages) else continue
    is_home = residents.map(spans => spans.any(span => span.has(date)))
    prove every i, each in is_home { each == was_home(residents[i], date) }
    prove is_home.count(each => each) == residents.count(each => was_home(each, date))
    prove parts_for(lack, date, severity) == worth(date, outages, severity)
    split_day(edit hardships, is_home, lack, parts_for(lack, date, severity))
  }

  hardships
}

// Splits one day's hardship equally among those who lived there. Among more than ten, each share is
// rounded down by less than a part.
fn split_day(edit hardships: List<Hardship>, is_home: [Bool], lack: Lack, parts: Int) {
  spec sharers = is_home.count(each => each)

  proved require is_home.size == hardships.size and parts >= 0
  claim hardships.size == is_home.size
  claim hardships.sum(each => each.parts) <= (old hardships).sum(each => each.parts) + parts
  claim every i, each in hardships {
    each.parts == (old hardships)[i].parts + if is_home[i] { parts / sharers } else { 0 }
  }

  roommates = is_home.count(each => each)
  if roommates == 0 { return }

  share = parts / roommates
  for i in 0..is_home.size {
    invariant hardships.sum(each => each.parts)
      == (old hardships).sum(each => each.parts) + share * is_home[..i].count(each => each)

    if is_home[i] { hardships[i].add_day(lack, share, roommates > 1) }
  }
}

fn Hardship.add_day(edit self, lack: Lack, parts: Int, is_shared: Bool) {
  @parts += parts
  if is_shared { @days_shared += 1 }
  match lack {
    :heat => @days_without_heat += 1
    :water => @days_without_water += 1
    :both => @days_without_both += 1
  }
}
