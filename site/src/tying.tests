import ./fete { ann, ben, bens_shift, bens_stop, gate, small_plan }
import ./plan { StopId, Way }
import ./sketches { Knot, Pass, Person, Turn, tied_plan_of }
import ./wording

fn ways(plan: Plan) -> List<Way?> { plan.stops.keys().map(id => plan.ties.get(id)?.way) }

test "each handover gets the first tie that fits, and a second try ties none" {
  var plan = small_plan()
  expect tie_all(edit plan) == 4
  expect ways(plan) == [:holder_only, :as_it_starts, :holder_only, :as_it_ends]
  expect tie_all(edit plan) == 0
}

test "a dropout counts as a person, but a duty that's simply unfilled is nobody's" {
  var plan = small_plan()
  plan.remove_volunteer(ben)
  var unfilled = copy plan
  unfilled.replace_cover(:unfilled("Ben"), :unfilled(""))
  expect tie_all(edit plan) == 4 and tie_all(edit unfilled) == 4
  expect plan.ties[bens_stop] == Tie { shift: bens_shift, way: :as_it_starts }
  expect unfilled.ties[bens_stop] == Tie { shift: plan.shifts.key_at(0), way: :as_it_ends }
}

test "a handover that could go with either of two shifts is tied to neither" {
  var plan = small_plan()
  plan.add_shift(Shift { post: gate, start: 600, end: 660, cover: :filled(ben) })
  plan.add_shift(Shift { post: gate, start: 540, end: 600, cover: :filled(ann) })
  expect tie_all(edit plan) == 2 and ways(plan)[..2] == [none, none]
}

// The three rules, as the README words them.
fn due_tie(plan: Plan, id: StopId) -> Tie? {
  stop = plan.stops[id]
  route =
    plan.stops.filter((_, it) => it.thing == stop.thing).keys().sorted_by(it => plan.stops[it].time)
  turn = route.find(id) else panic("it's on its own route")
  had_it = if turn > 0 { plan.stops[route[turn - 1]].holder } else { none }
  for way in [Way.as_it_starts, Way.holder_only, Way.as_it_ends] {
    fitting = plan.shifts.filter(
      (_, it) => it.cover != :unfilled("") and match way {
        :as_it_starts => stop.holder == it.cover and (it.start, it.post) == (stop.time, stop.post)
        :holder_only => stop.holder == it.cover
        :as_it_ends => had_it == it.cover and (it.end, it.post) == (stop.time, stop.post)
      }
    )

    if fitting.size == 1 { return Tie { shift: fitting.key_at(0), way } }
  }

  none
}

test "tying them all follows the three rules, and changes no slip" (
  turns: List<Turn>,
  passes: List<(Pass, Knot?)>,
  dropout: Person,
) {
  var plan = tied_plan_of(turns, passes)
  if dropout.cover is :filled(who) { plan.remove_volunteer(who) }
  before = copy plan
  count = tie_all(edit plan)
  for id in before.stops.keys() {
    expect plan.ties.get(id)
      == if before.ties.has(id) { before.ties[id] } else { due_tie(before, id) }
  }

  expect count == plan.ties.count((id, _) => not before.ties.has(id))
  expect wording.write_all(plan) == wording.write_all(before)
}
