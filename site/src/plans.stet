// Her own plans, which name towns and dates so that they outlast a change to the records.
import json { Json }
import time { Date, days_between }
import ./bindings { Binding, Kind, is_open }
import ./weather { Records }

pub const plan_limit = 12

// Both days are included.
pub data Plan { kind: Kind, town: Text, first_day: Date, last_day: Date }
pub Plan is Json

fn Plan.is_backward(self) -> Bool { days_between(@first_day, @last_day) < 0 }

pub data Plans { home: Text? = none, dated: List<Plan> = [] }
  where dated.size <= plan_limit and every plan in dated { not plan.is_backward() }

pub Plans is Json

pub type Refusal = too_many | backward | outside_records

// Returns why the plan was refused, or none if it was added.
pub fn Plans.add(edit self, plan: Plan, records: Records) -> Refusal? {
  spec first = days_between(records.first_date, plan.first_day)
  spec last = days_between(records.first_date, plan.last_day)
  claim (result is none) == (old @dated.size < 12 and 0 <= first <= last < records.day_count)
  claim if result is none {
    @dated == old @dated + [plan] and @home == old @home
  } else {
    self == old self
  }

  if @dated.size >= plan_limit { return :too_many }
  if plan.is_backward() { return :backward }
  if records.day_of(plan.first_day) < 0 or records.day_of(plan.last_day) >= records.day_count {
    return :outside_records
  }

  @dated.push(plan)
  none
}

// It goes by the plan and not its place, since another tab may have changed the list.
pub fn Plans.remove(edit self, plan: Plan) {
  if @dated.find(plan) is some(at) { _ = @dated.remove(at) }
}

pub fn Plans.home_town(self, records: Records) -> Size? { records.town_named(try @home) }

// A plan isn't in use if its town is gone, or all of its days are.
pub fn Plan.binding(self, records: Records) -> Binding? {
  town = try records.town_named(@town)
  (from, to) = (records.day_of(@first_day), records.day_of(@last_day) + 1)
  if max(from, 0) >= min(to, records.day_count) { return none }
  Binding { kind: @kind, town, from, to }
}

// Whether being in this town on this recorded day keeps all of her plans, as she'd check them.
pub spec fn Plans.allow(self, records: Records, town: Int, day: Int) -> Bool {
  (if @home is some(name) and records.town_named(name) is some(home) {
    if day == 0 or day == records.day_count - 1 { town == home }
  })
    and every plan in @dated {
      if records.town_named(plan.town) is some(named)
          and days_between(records.first_date, plan.first_day) <= day
          and day <= days_between(records.first_date, plan.last_day) {
        (town == named) == (plan.kind == :be_in)
      }
    }
}

// The bindings rule out just what her plans do.
pub spec fn are_bindings(bindings: [Binding], plans: Plans, records: Records) -> Bool {
  (every binding in bindings { binding.from < records.day_count and binding.to > 0 })
    and every town in 0..records.towns.size {
      every day in 0..records.day_count {
        is_open(bindings, town, day) == plans.allow(records, town, day)
      }
    }
}

// This is empty if no plan is in use.
pub fn Plans.bindings(self, records: Records) -> List<Binding> {
  claim never panics
  claim result.size <= plan_limit + 2 and are_bindings(result, self, records)

  var found = @dated.filter_map(plan => plan.binding(records))
  if @home_town(records) is some(town) {
    found.push(Binding { kind: :be_in, town, from: 0, to: 1 })
    found.push(Binding { kind: :be_in, town, from: records.day_count - 1, to: records.day_count })
  }

  found
}
