import ./fete {
  ben, bens_shift, bens_stop, cat, gate, gate_key, hall, plan_with_kept_bag, small_plan,
}
import ./plan { Post, Shift, Stop, Thing, Volunteer }
import ./sample

fn warned(plan: Plan) -> List<Text> { warnings(plan).map(warning => warning.text) }

expect vacancies(small_plan()).is_empty() and warnings(small_plan()).is_empty()
expect vacancies(sample.walk).size == 1 and warned(sample.walk) == []

test "a dropout's duties are listed under their name" {
  var plan = small_plan()
  plan.remove_volunteer(ben)
  expect vacancies(plan).map(it => "{it.dropout else "Nobody"}: {it.text}")
    == ["Ben: Stand at Gate 10:00–12:00", "Ben: Carry Key from Gate 10:00 to Hall 12:30"]
}

test "nobody can be in two places, for a shift or for a handover" {
  var plan = small_plan()
  plan.add_shift(Shift { post: hall, start: 700, end: 740, cover: :filled(ben) })
  expect warned(plan) == ["Ben is needed at Gate 10:00–12:00 and at Hall 11:40–12:20."]
  plan = small_plan()
  plan.set_stop(bens_stop, Stop { ..plan.stops[bens_stop], holder: :filled(cat) })
  expect warned(plan) == ["Cat is needed at Hall 08:00–13:00 and at Gate 10:00."]
}

test "nor for a stop at which they keep a thing" {
  expect warned(plan_with_kept_bag()) == ["Ann is needed at Gate 08:00–12:00 and at Hall 10:00."]
}

test "a post is empty only when none of its shifts covers the time" {
  var plan = small_plan()
  plan.add_shift(Shift { post: gate, start: 500, end: 520, cover: :unfilled("") })
  plan.set_shift(bens_shift, Shift { ..plan.shifts[bens_shift], start: 630 })
  expect warned(plan) == ["Gate has no shift for 10:00–10:30."]
}

test "a thing can't move by itself, and has to be picked up and put away" {
  var plan = small_plan()
  plan.set_stop(bens_stop, Stop { ..plan.stops[bens_stop], holder: none })
  plan.add_stop(Stop { thing: gate_key, time: 800, post: hall, holder: :filled(cat) })
  plan.add_thing(Thing { name: "Tin" })
  expect warned(plan) == [
    "Key lies unattended at Gate 10:00–12:30, and nobody brings it to Hall.",
    "Key lies unattended at Hall 13:00–13:20.",
    "Key is never put away.",
    "Tin is never picked up.",
  ]
}

test "two people with one name couldn't be told apart on a slip" {
  var plan = small_plan()
  plan.add_volunteer(Volunteer { name: "Ann " })
  expect warned(plan) == ["Two volunteers are called Ann."]
}

test "nor could two whose names differ only in capitals" {
  var plan = small_plan()
  plan.set_volunteer(cat, Volunteer { name: "ANN" })
  expect warned(plan) == ["Two volunteers are called ANN."]
}

// Names in one group read as the same name.
table Spelling    | typed: Str         | group: Int {
  plain           | "Old Café"         | 0
  capitals        | "OLD CAFÉ"         | 0
  spaced          | " Old\u{a0} Café " | 0
  two_part_accent | "old cafe\u{301}"  | 0
  another         | "Old Cafés"        | 1
  empty           | ""                 | 2
  blank           | " "                | 2
}

test "each repeat of a name is warned of, whatever it's the name of" (names: List<Spelling>) {
  var plan = Plan()
  for name in names {
    plan.add_volunteer(Volunteer { name: name.typed })
    plan.add_post(Post { name: name.typed })
    plan.add_thing(Thing { name: name.typed })
  }

  repeats = names.size - Set.of(names.map(it => it.group)).size
  for kind in ["volunteers", "posts", "things"] {
    expect warned(plan).count(it => it.starts_with("Two {kind} are called ")) == repeats
  }
}
