// What machines cost. A machine is billed for every period that it begins, in full.
import ./requests { Group }

pub type Money = Decimal(4)
pub type Price = Money where 0 < it <= 1_000_000
pub type Cap = Money where 0 <= it <= 1_000_000_000
pub type Period = Duration where 1s <= it <= 8784h  // up to a leap year

// Money holds a little over 922 trillion. The rest is room for what a run adds to its leftovers'
// cost.
const max_leftover_cost: Money = 900_000_000_000_000

// The reserve is the last part of the cap, which only urgent requests may spend.
pub data Terms { period: Period, price: Price, cap: Cap, reserve: Cap = 0 } where reserve <= cap

// The periods begun by a machine that's held from `from` until just before `to`. Renting a machine
// begins its first period, however soon it's given back.
pub fn Terms.periods(self, from: Moment, to: Moment) -> Int {
  // They cover all of the time, and none of them could be left out.
  claim result >= 1 and result * @period.micros() >= (to - from).micros()
  claim result == 1 or (result - 1) * @period.micros() < (to - from).micros()

  max((to - from).micros().ceil_div(@period.micros()), 1)
}

// The end of the last period that a machine rented at `from` has begun by `now`.
pub fn Terms.paid_until(self, from: Moment, now: Moment) -> Moment {
  from + @period * @periods(from, now)
}

pub fn Terms.cost(self, periods: Int) -> Money {
  claim result.units == periods * @price.units

  Money.units(periods * @price.units)
}

// How far a group's requests may take the bill, in units.
pub spec fn Terms.limit(self, group: Group) -> Int {
  if group is :urgent { @cap.units } else { @cap.units - @reserve.units }
}

// The most periods that the cap pays for, or for ordinary requests the cap less the reserve.
pub fn Terms.max_periods(self, group: Group) -> Int {
  claim result * @price.units <= @limit(group) < (result + 1) * @price.units

  held_back = if group is :urgent { 0 } else { @reserve.units }
  (@cap.units - held_back) / @price.units
}

// Whether these terms leave either group less to spend than the earlier ones did.
pub fn Terms.is_lower_than(self, earlier: Terms) -> Bool {
  claim result == any group: Group { @limit(group) < earlier.limit(group) }

  @cap < earlier.cap or @cap.units - @reserve.units < earlier.cap.units - earlier.reserve.units
}

// Whether a bill that begins a run with these periods can be reported.
pub fn Terms.can_report(self, periods: Int) -> Bool {
  claim result == (periods * @price.units <= max_leftover_cost.units)

  periods <= max_leftover_cost.units / @price.units
}
