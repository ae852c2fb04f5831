// Where in the day a new shift or handover goes. It starts unfilled.
import ./clock
import ./custody
import ./hours
import ./plan { Plan, PostId, Shift, Stop, StopId, ThingId, simply_unfilled }

// A new shift follows on from the post's last one.
pub fn add_shift(edit plan: Plan, post: PostId) {
  cover = simply_unfilled
  shift = match plan.shifts.values().last_where(it => it.post == post) {
    some(last) => Shift { ..last.starting_at(last.end) else last, cover }
    none => Shift { post, start: 9 * 60, end: 11 * 60, cover }
  }

  plan.add_shift(shift)
}

// A thing's first handover comes with a time to put it away, and later ones go in before that.
// `post` is the place for a first one.
pub fn add_stop(edit plan: Plan, thing: ThingId, post: PostId) -> StopId {
  holder = simply_unfilled
  match custody.route(plan, thing).reversed() {
    [] => {
      day = hours.of(plan)
      added = plan.add_stop(Stop { thing, time: day.first * 60, post, holder })
      plan.add_stop(Stop { thing, time: day.last * 60, post, holder: none })
      added
    }
    [last, before, ..] if last.is_put_away() => {
      time = (before.stop.time + last.stop.time) / 2
      added = plan.add_stop(Stop { ..last.stop, time, holder })

      // Stops of the same minute go as written, so the putting away has to be written last.
      rewritten = plan.add_stop(last.stop)
      if plan.ties.get(last.id) is some(tie) { plan.tie(rewritten, tie) }
      plan.remove_stop(last.id)
      added
    }
    [last, ..] =>
      plan.add_stop(Stop { ..last.stop, time: min(last.stop.time + 60, clock.day), holder })
  }
}
