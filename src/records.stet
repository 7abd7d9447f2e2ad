// The player's records: the best tips and totals, and the shifts that have been won.
import json { Json }
import ./routes { Route }
import ./shift { ShiftNumber }
import ./tip { Cents }

pub type Records {
  best_tips: Map<Route, Cents>,
  best_totals: Map<ShiftNumber, Cents>,
  won_shifts: Set<ShiftNumber>,
}
  // No record is ever lost or lowered.
  claim every method { @keeps(old self) }

// The fields have no defaults, so that some other program's JSON isn't taken for records.
pub Records is Json { is_saved = true }

// These are at least as good as the others, in every way.
pub spec fn Records.keeps(self, others: Records) -> Bool {
  (every route, tip in others.best_tips { @best_tips.get(route) is some(best) and best >= tip })
    and (every number, total in others.best_totals {
      @best_totals.get(number) is some(best) and best >= total
    })
    and (every number in others.won_shifts { @won_shifts.has(number) })
}

pub fn Records.new() -> Records {
  Records { best_tips: Map(), best_totals: Map(), won_shifts: Set() }
}

pub fn Records.best_tip(self, route: Route) -> Cents { @best_tips.get(route) else 0 }
pub fn Records.best_total(self, number: ShiftNumber) -> Cents? { @best_totals.get(number) }
pub spec fn Records.has_won(self, number: ShiftNumber) -> Bool { @won_shifts.has(number) }
pub fn Records.shifts_won(self) -> Size { @won_shifts.size }

pub fn Records.note_tip(edit self, route: Route, tip: Cents) {
  claim @best_tip(route) == max((old self).best_tip(route), tip)

  if tip > @best_tip(route) { @best_tips[route] = tip }
}

pub fn Records.note_shift(edit self, number: ShiftNumber, total: Cents, is_won: Bool) {
  claim @best_total(number) == max((old self).best_total(number) else 0, total)
  claim @won_shifts.has(number) == (is_won or (old @won_shifts).has(number))

  @best_totals[number] = max(@best_total(number) else 0, total)
  if is_won { @won_shifts.add(number) }
}

pub fn Records.merge(edit self, others: Records) {
  claim @keeps(others)

  for route, tip in others.best_tips { @best_tips[route] = max(@best_tip(route), tip) }
  for number, total in others.best_totals { @note_shift(number, total, is_won: false) }
  @won_shifts.add_all(others.won_shifts)
}
