import ./fete { ann, ben, bens_stop, cat, dev, gate, hall, small_plan }

fn ranked(needed: [Booking]) -> List<(VolunteerId, Fit)> {
  candidates(small_plan(), [ann, ben, cat, dev], needed).map(it => (it.who, it.fit))
}

test "for a shift, reserves come before the free, and the busy come last" {
  expect ranked([Booking { post: gate, start: 780, end: 840 }]) == [
    (dev, :in_reserve),
    (ann, :free),
    (ben, :free),
    // Cat's shift has ended, but she's putting the key away.
    (cat, :busy(meeting(hall, 780))),
  ]
}

test "a carrier has to be free both to get a thing and to pass it on" {
  needed = for_stop(small_plan(), bens_stop)
  expect needed == [meeting(gate, 600), meeting(hall, 750)]
  expect ranked(needed) == [
    (ann, :on_the_spot),
    (ben, :on_the_spot),
    (dev, :in_reserve),
    (cat, :busy(Booking { post: hall, start: 480, end: 780 })),
  ]
}

test "a clash is the same from either side" (a: Booking, b: Booking) {
  expect a.clashes_with(b) == b.clashes_with(a)
}
