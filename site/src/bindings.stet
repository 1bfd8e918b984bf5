// What her plans ask of a route, in the town and day numbers of the records.
import json { Json }

pub table Kind | label: Str {
  be_in        | "Be in"
  stay_out     | "Stay out of"
}

pub Kind is Json

// It binds from day `from` up to but not including day `to`. Those may lie beyond the records.
pub data Binding { kind: Kind, town: Size, from: Int, to: Int } where from < to

pub fn Binding.covers(self, day: Int) -> Bool { @from <= day < @to }

// Having to be in one town keeps her out of every other.
pub fn Binding.bars(self, town: Int) -> Bool {
  match @kind {
    :be_in => town != @town
    :stay_out => town == @town
  }
}

// Whether she may be in this town on this day.
pub fn is_open(bindings: [Binding], town: Int, day: Int) -> Bool {
  bindings.all(binding => not (binding.covers(day) and binding.bars(town)))
}

// Whether she has to be in this town on this day. If her plans clash, it may not be open as well.
pub fn is_held(bindings: [Binding], town: Int, day: Int) -> Bool {
  bindings.any(binding => binding.covers(day) and binding.kind == :be_in and binding.town == town)
}
