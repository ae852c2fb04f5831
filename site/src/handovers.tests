import ./fete { ann, ben, bens_stop, cat, dev, gate, gate_key, hall, small_plan }
import ./plan { Stop, VolunteerId }

// Who relieves each of these shifts, which are given in hours.
fn reliefs(rota: [(VolunteerId, Int, Int)]) -> List<Cover?> {
  shifts = rota.map(((who, start, end)) => Shift {
    post: gate,
    start: start * 60,
    end: end * 60,
    cover: :filled(who),
  })

  List.filled_by(shifts.size, i => relief(shifts, i))
}

test "every shift's end and every stop is a handover" {
  expect all(small_plan()).map(it => (it.subject, it.time, it.post, it.from, it.to)) == [
    (:post, 600, gate, :filled(ann), :filled(ben)),
    (:post, 720, gate, :filled(ben), none),
    (:post, 780, hall, :filled(cat), none),
    (:thing(gate_key), 450, hall, none, :filled(ann)),
    (:thing(gate_key), 600, gate, :filled(ann), :filled(ben)),
    (:thing(gate_key), 750, hall, :filled(ben), :filled(cat)),
    (:thing(gate_key), 780, hall, :filled(cat), none),
  ]
}

test "someone who keeps a thing is on both sides of its stop" {
  var plan = small_plan()
  plan.set_stop(bens_stop, Stop { ..plan.stops[bens_stop], holder: :filled(ann) })
  expect all(plan).filter(it => it.subject != :post).map(it => it.time) == [450, 600, 750, 780]
  expect all(plan).filter(it => it.from == it.to).map(it => (it.time, it.to))
    == [(600, :filled(ann))]
}

test "a pair is relieved one for one, in the order written" {
  expect reliefs([(ann, 8, 10), (cat, 10, 12), (ben, 9, 10), (dev, 10, 11)])
    == [:filled(cat), none, :filled(dev), none]
}

test "one arrival relieves everyone who leaves" {
  expect reliefs([(ann, 8, 10), (ben, 8, 10), (cat, 10, 12)]) == [:filled(cat), :filled(cat), none]
}

test "someone who stays on neither relieves nor is relieved by another" {
  expect reliefs([(ann, 8, 10), (ben, 8, 10), (cat, 10, 12), (ann, 10, 12)])
    == [:filled(ann), :filled(cat), none, none]
}

test "a relief may come early, but not late" {
  expect reliefs([(ann, 8, 11), (ben, 10, 12)]) == [:filled(ben), none]
  expect reliefs([(ann, 8, 11), (ben, 10, 12), (cat, 11, 12)]) == [:filled(cat), none, none]
  expect reliefs([(ann, 8, 10), (ben, 11, 12)]) == [none, none]
}
