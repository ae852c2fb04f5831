import ./fete { ann, ben, bens_shift, bens_stop, cat, dev, gate, hall, small_plan }
import ./plan { Tie, Volunteer }
import ./sketches { Knot, Pass, Place, Turn, plan_of, tied_plan_of }

fn ranked(needed: [Booking]) -> List<(VolunteerId, Fit)> {
  candidates(small_plan(), [ann, ben, cat, dev], needed).map(it => (it.who, it.fit))
}

test "for a shift, reserves come before the free, and the busy come last" {
  expect ranked([Booking { post: gate, start: 780, end: 840 }]) == [
    (dev, :in_reserve),
    (ann, :free),
    (ben, :free),
    // Cat's shift has ended, but she's putting the key away.
    (cat, :busy(meeting(hall, 780))),
  ]
}

test "a carrier has to be free both to get a thing and to pass it on" {
  needed = for_stop(small_plan(), bens_stop)
  expect needed == [meeting(gate, 600), meeting(hall, 750)]
  expect ranked(needed) == [
    (ann, :on_the_spot),
    (ben, :on_the_spot),
    (dev, :in_reserve),
    (cat, :busy(Booking { post: hall, start: 480, end: 780 })),
  ]
}

test "whoever takes a shift has to be free to pass on the thing that goes with it" {
  var plan = small_plan()
  plan.add_shift(Shift { post: gate, start: 740, end: 800, cover: :filled(dev) })
  expect candidates(plan, [dev], for_duty(plan, :shift(bens_shift)))[0].fit == :free
  plan.tie(bens_stop, Tie { shift: bens_shift, way: :holder_only })
  expect candidates(plan, [dev], for_duty(plan, :shift(bens_shift)))[0].fit
    == :busy(Booking { post: gate, start: 740, end: 800 })
}

test "a shift needs someone just where a newcomer would be sent once it was theirs" (
  turns: [Turn; 3],
  passes: List<(Pass, Knot?)>,
) {
  var plan = tied_plan_of(turns, passes)
  id = plan.shifts.key_at(0)
  needed = for_duty(plan, :shift(id))
  cover = Cover.filled(plan.add_volunteer(Volunteer { name: "Eve" }))
  plan.set_shift(id, Shift { ..plan.shifts[id], cover })
  expect Set.of(needed) == Set.of([for_shift(plan.shifts[id])] + followed(plan, cover))
}

// Each stop that Follow shows a thing reaching or leaving in this person's hands.
fn followed(plan: Plan, cover: Cover) -> List<Booking> {
  var found = List<Booking>()
  for thing in plan.things.keys() {
    var from: Cover? = none
    for leg in custody.route(plan, thing) {
      if from == cover or leg.stop.holder == cover {
        found.push(meeting(leg.stop.post, leg.stop.time))
      }

      from = leg.stop.holder
    }
  }

  found
}

test "someone is busy wherever Follow shows them with a thing" (passes: List<Pass>) {
  plan = plan_of([], passes)
  for place in Place.all {
    for hour in 8..=10 {
      is_elsewhere =
        followed(plan, :filled(ann)).any(it => it.start == hour * 60 and it.post != place.post)
      expect (candidates(plan, [ann], [meeting(place.post, hour * 60)])[0].fit is :busy(_))
        == is_elsewhere
    }
  }
}

test "a stand-in is needed wherever Follow showed the dropout with a thing" (passes: List<Pass>) {
  var plan = plan_of([], passes)
  needed = followed(plan, :filled(ann))
  plan.remove_volunteer(ann)
  expect for_duty(plan, :left_by("Ann")) == needed
}

test "a clash is the same from either side" (a: Booking, b: Booking) {
  expect a.clashes_with(b) == b.clashes_with(a)
}
