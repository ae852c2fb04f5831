// The part of the day that the plan uses, which is the scale for every bar that's drawn.
import ./plan { Plan }

pub data Hours { first: Int, last: Int } where 0 <= first < last <= 24

pub fn of(plan: Plan) -> Hours {
  times = plan.shifts.values().flat_map(shift => [shift.start, shift.end])
    + plan.stops.values().map(stop => stop.time)
  first = min((times.min() else (9 * 60)) / 60, 23)
  Hours { first, last: max(Int(times.max() else (17 * 60)).ceil_div(60), first + 1) }
}

// How far along the scale a time is.
pub fn Hours.percent(self, time: Int) -> F64 {
  F64(time - @first * 60) * 100.0 / F64((@last - @first) * 60)
}

expect of(Plan()) == Hours { first: 9, last: 17 }
expect Hours { first: 7, last: 17 }.percent(570) == 25.0
