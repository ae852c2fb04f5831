import ./checks
import ./fete { ann, ben, cat, dev, gate, plan_with_kept_bag, plan_without_duties, small_plan }
import ./plan { Post, Volunteer }
import ./sketches { Item, Pass, Turn, plan_of }

fn read(plan: Plan, who: VolunteerId, part: Part) -> List<Text> {
  write_all(plan)[who]
    .filter(line => line.kind.part == part)
    .map(line => tidy("{line.time} {line.label}: {line.text} {line.partner} {line.phone}"))
}

test "a slip gives the day in order, with directions, instructions and a stub" {
  var plan = small_plan()
  plan.set_volunteer(ann, Volunteer { name: "Ann", phone: "0123" })
  expect read(plan, ben, :day) == [
    "10:00 Gate: Take over from Ann 0123",
    "10:00 Gate: On duty until 12:00",
    "10:00 Gate: Get Key from Ann 0123",
    "12:00 Gate: Finish. Nobody relieves you",
    "12:30 Hall: Give Key to Cat",
  ]
  expect read(plan, ben, :places) == ["Gate: By the oak."]
  expect read(plan, ben, :notes) == ["Gate: Keep it shut."]
  expect read(plan, ben, :stub) == ["Report to: Gate by 10:00", "Will carry: Key"]
}

test "a thing to pick up comes before the first shift" {
  expect read(small_plan(), ann, :stub) == ["Report to: Hall by 07:30", "Will carry: Key"]
}

test "someone who keeps a thing at a stop is sent there" {
  expect read(plan_with_kept_bag(), ann, :day) == [
    "08:00 Gate: On duty until 12:00",
    "08:00 Gate: Pick up Bag",
    "10:00 Hall: Have Bag with you here",
    "12:00 Gate: Leave Bag here",
    "12:00 Gate: Finish. Nobody relieves you",
  ]
  expect read(plan_with_kept_bag(), ann, :places) == ["Gate: By the oak.", "Hall: Up the steps."]
}

test "only getting or parting with that very thing spares its keeper the line" {
  plan = plan_of(
    [],
    [
      Pass { item: :radio, to: :ann, place: :gate, hour: 8 },
      Pass { item: :radio, to: :ann, place: :gate, hour: 8 },
      Pass { item: :radio, to: :ann, place: :gate, hour: 9 },
      Pass { item: :spare_radio, to: :ann, place: :gate, hour: 9 },
      Pass { item: :radio, to: :ann, place: :hall, hour: 10 },
      Pass { item: :radio, to: :ben, place: :gate, hour: 10 },
    ],
  )
  expect read(plan, ann, :day) == [
    "08:00 Gate: Pick up Radio",
    "09:00 Gate: Pick up Radio",
    "09:00 Gate: Have Radio with you here",
    "10:00 Gate: Give Radio to Ben",
  ]

  // A stop that has no line is still somewhere she's needed.
  expect checks.warnings(plan)[0].text == "Ann is needed at Hall 10:00 and at Gate 10:00."
}

test "a thing that's kept at two stops in a minute has them in the order of its route" {
  plan = plan_of(
    [],
    [
      Pass { item: :key, to: :ann, place: :gate, hour: 8 },
      Pass { item: :key, to: :ann, place: :hall, hour: 9 },
      Pass { item: :key, to: :ann, place: :gate, hour: 9 },
    ],
  )
  expect read(plan, ann, :day)[1..]
    == ["09:00 Hall: Have Key with you here", "09:00 Gate: Have Key with you here"]
}

test "the people on each side of a dropout are told that the duty is unfilled" {
  var plan = small_plan()
  plan.remove_volunteer(ben)
  expect read(plan, ann, :day) == [
    "07:30 Hall: Pick up Key",
    "08:00 Gate: On duty until 10:00",
    "10:00 Gate: Give Key to nobody yet (unfilled)",
    "10:00 Gate: Relieved by nobody yet (unfilled)",
  ]
  expect read(plan, cat, :day)[1] == "12:30 Hall: Get Key from nobody yet (unfilled)"
}

// Ben leaves the Gate as Cat comes, and `both` has a shift beside each of them.
fn with_double_shift(both: Cover) -> Plan {
  var plan = plan_without_duties()
  plan.add_shift(Shift { post: gate, start: 480, end: 600, cover: both })
  plan.add_shift(Shift { post: gate, start: 480, end: 600, cover: :filled(ben) })
  plan.add_shift(Shift { post: gate, start: 600, end: 720, cover: :filled(cat) })
  plan.add_shift(Shift { post: gate, start: 600, end: 720, cover: both })
  plan
}

test "a dropout who was to stay on leaves other people's reliefs alone" {
  var plan = with_double_shift(:filled(ann))
  issued = write_all(plan)
  plan.remove_volunteer(ann)
  expect read(plan, ben, :day)[1] == "10:00 Gate: Relieved by Cat"
  expect write_all(plan) == issued.filter((who, _) => who != ann)
  expect checks.vacancies(plan).map(it => it.text)
    == ["Stand at Gate 08:00–10:00", "Stand at Gate 10:00–12:00"]
}

test "a second dropout with the same name leaves other people's reliefs alone" {
  var plan = plan_without_duties()
  plan.set_volunteer(dev, Volunteer { name: "Ann" })
  plan.add_shift(Shift { post: gate, start: 480, end: 600, cover: :filled(ann) })
  plan.add_shift(Shift { post: gate, start: 480, end: 600, cover: :filled(ben) })
  plan.add_shift(Shift { post: gate, start: 600, end: 720, cover: :filled(dev) })
  plan.remove_volunteer(dev)
  plan.remove_volunteer(ann)
  expect read(plan, ben, :day)[1] == "10:00 Gate: Relieved by nobody yet (unfilled)"
}

test "two shifts that never had anybody aren't taken for one person's" {
  plan = with_double_shift(:unfilled(""))
  expect read(plan, ben, :day)[1] == "10:00 Gate: Relieved by nobody yet (unfilled)"
  expect read(plan, cat, :day)[0] == "10:00 Gate: Take over from nobody yet (unfilled)"
}

test "a dropout only blanks their own name on other slips" (turns: List<Turn>, passes: List<Pass>) {
  var plan = plan_of(turns, passes)
  for dropout in [ben, ann, dev] {
    (name, issued) = (plan.name_of(dropout), write_all(plan))
    plan.remove_volunteer(dropout)
    for who, lines in write_all(plan) {
      blanked = issued[who].map(line => {
        if line.partner == name { Line { ..line, partner: nobody_yet, phone: "" } } else { line }
      })

      // Lines that differ only in a name are in order of it, so a blanked one may move among them.
      expect if blanked == issued[who] { lines == blanked } else { are_same_lines(lines, blanked) }
    }
  }
}

test "bringing a dropout straight back leaves every slip as it was" (
  turns: List<Turn>,
  passes: List<Pass>,
) {
  var plan = plan_of(turns, passes)
  plan.set_volunteer(ben, Volunteer { name: "Ann", phone: "0123" })
  for dropout in [ann, ben, cat] {
    issued = write_all(plan)
    plan.remove_volunteer(dropout)
    plan.bring_back(dropout)
    expect write_all(plan) == issued
    plan.remove_volunteer(dropout)
  }
}

fn are_same_lines(these: [Line], those: [Line]) -> Bool {
  (these + those).all(line => these.count(it => it == line) == those.count(it => it == line))
}

test "a thing that goes there and back in a minute is held before it's given" {
  plan = plan_of(
    [],
    [
      Pass { item: :key, to: :ann, place: :gate, hour: 8 },
      Pass { item: :key, to: :ben, place: :gate, hour: 9 },
      Pass { item: :key, to: :ann, place: :gate, hour: 9 },
    ],
  )
  expect read(plan, ann, :day)[1..]
    == ["09:00 Gate: Give Key to Ben", "09:00 Gate: Get Key from Ben"]
  expect read(plan, ben, :day) == ["09:00 Gate: Get Key from Ann", "09:00 Gate: Give Key to Ann"]
}

test "a thing that comes back is given again after that, whatever the order of the words" {
  plan = plan_of(
    [],
    [
      Pass { item: :key, to: :ann, place: :gate, hour: 8 },
      Pass { item: :radio, to: :ann, place: :gate, hour: 8 },
      Pass { item: :key, to: none, place: :gate, hour: 9 },
      Pass { item: :key, to: :ann, place: :gate, hour: 9 },
      Pass { item: :key, to: :ben, place: :gate, hour: 9 },
      Pass { item: :radio, to: :cat, place: :gate, hour: 9 },
    ],
  )
  expect read(plan, ann, :day)[2..] == [
    "09:00 Gate: Give Radio to Cat",
    "09:00 Gate: Leave Key here",
    "09:00 Gate: Pick up Key",
    "09:00 Gate: Give Key to Ben",
  ]
}

test "a dropout doesn't change where to report, when two things have one name" {
  var plan = plan_of(
    [],
    [
      Pass { item: :radio, to: :ann, place: :gate, hour: 8 },
      Pass { item: :radio, to: :ben, place: :hall, hour: 8 },
      Pass { item: :spare_radio, to: :ann, place: :hall, hour: 8 },
      Pass { item: :spare_radio, to: :cat, place: :hall, hour: 8 },
    ],
  )
  expect read(plan, ann, :stub)[0] == "Report to: Gate by 08:00"
  plan.remove_volunteer(ben)
  expect read(plan, ann, :stub)[0] == "Report to: Gate by 08:00"
}

test "the day reads the same whichever of two like things was written first" {
  (one, other) = each((Item.radio, Item.spare_radio), (Item.spare_radio, Item.radio))
  plan = plan_of(
    [],
    [
      Pass { item: one, to: :ben, place: :gate, hour: 8 },
      Pass { item: one, to: :ann, place: :gate, hour: 9 },
      Pass { item: one, to: none, place: :gate, hour: 9 },
      Pass { item: other, to: :cat, place: :gate, hour: 8 },
      Pass { item: other, to: :ann, place: :gate, hour: 9 },
      Pass { item: other, to: none, place: :gate, hour: 9 },
    ],
  )
  expect read(plan, ann, :day) == [
    "09:00 Gate: Get Radio from Ben",
    "09:00 Gate: Leave Radio here",
    "09:00 Gate: Get Radio from Cat",
    "09:00 Gate: Leave Radio here",
  ]
}

test "read from the top, no slip parts with a thing that isn't held" (passes: List<Pass>) {
  for _, lines in write_all(plan_of([], passes)) {
    for item in Item.all {
      var held = 0
      for line in lines.filter(it => it.text.contains(item.title)) {
        if line.kind == :get { held += 1 }
        if line.kind == :give { held -= 1 }
        expect held >= 0
      }
    }
  }
}

data Step { kind: Kind, time: Text, place: Text, partner: Text }

fn step_of(line: Line) -> Step {
  Step { kind: line.kind, time: line.time, place: line.label, partner: line.partner }
}

// What Follow shows someone doing with a thing.
fn followed(plan: Plan, thing: ThingId, who: VolunteerId) -> List<Step> {
  var steps = List<Step>()
  var from: Cover? = none
  for leg in custody.route(plan, thing) {
    (time, place, to) = (clock.text(leg.stop.time), plan.post_name(leg.stop.post), leg.stop.holder)
    if from == :filled(who) and to == :filled(who) {
      steps.push(Step { kind: :keep, time, place, partner: "" })
    } else if from == :filled(who) {
      steps.push(Step { kind: :give, time, place, partner: called(plan, to) })
    } else if to == :filled(who) {
      steps.push(Step { kind: :get, time, place, partner: called(plan, from) })
    }

    from = to
  }

  steps.filter(
    step => step.kind != :keep or steps.all(it => it.time != step.time or it.kind == :keep)
  )
}

fn called(plan: Plan, cover: Cover?) -> Text {
  match cover {
    some(:filled(who)) => plan.name_of(who)
    some(:unfilled(_)) => nobody_yet
    none => ""
  }
}

test "a thing's lines come in the order that Follow shows" (passes: List<Pass>) {
  plan = plan_of([], passes)
  key = plan.things.keys()[Int(Item.key)]
  for who, lines in write_all(plan) {
    shown = lines.filter(it => it.kind.part == :day and it.text.contains("Key"))
    expect shown.map(step_of) == followed(plan, key, who)
  }
}

test "only a thing that's passed straight on, or kept twice in a minute, leaves the usual order" (
  turns: List<Turn>,
  passes: List<Pass>,
) {
  plan = plan_of(turns, passes)
  for who, lines in write_all(plan) {
    var others = lines.filter(it => it.kind.part == :day), kept_twice_at = Set<Text>()
    for thing in plan.things.keys() {
      steps = followed(plan, thing, who)
      for i in 1..steps.size {
        if steps[i].time != steps[i - 1].time { continue }
        if steps[i].kind == :keep { kept_twice_at.add(steps[i].time) }
        if steps[i].kind != :give { continue }
        at = find_pair(others, plan.thing_name(thing), steps[i - 1..i + 1])
          else panic("getting a thing isn't directly before parting with it")
        others.remove_range(at, at + 2)
      }
    }

    expect others == others.sorted_by(it => {
      goes_by_route = it.kind == :keep and kept_twice_at.has(it.time)
      words: List<Text> = if goes_by_route { [] } else { [it.label, it.text, it.partner] }
      (it.time, Int(it.kind), words)
    })
  }
}

fn find_pair(lines: [Line], thing_name: Str, steps: [Step]) -> Int? {
  for at in 0..lines.size - 1 {
    pair = lines[at..at + 2].filter(it => it.text.contains(thing_name))
    if pair.map(step_of) == steps { return at }
  }

  none
}

test "paragraphs keep their order, and come once however many shifts are at the post" {
  var plan = with_double_shift(:filled(ann))
  plan.set_post(gate, Post {
    name: "Gate",
    spot: "Turn left.\nGo on.",
    instructions: "Open.\nClose.",
  })

  expect read(plan, ann, :places) == ["Gate: Turn left.", "Gate: Go on."]
  expect read(plan, ann, :notes) == ["Gate: Open.", "Gate: Close."]
}

test "a reserve has a slip too" {
  expect read(small_plan(), dev, :day).is_empty()
  expect read(small_plan(), dev, :stub) == ["In reserve: No duties yet. Stay within reach."]
}

test "spare spaces and blank lines don't change the wording" {
  var plan = small_plan()
  plan.set_post(gate, Post {
    name: " Gate",
    spot: "By  the oak. ",
    instructions: "\nKeep it shut.\n ",
  })

  expect write_all(plan) == write_all(small_plan())
}

test "nor do the no-break spaces that come with pasted text" {
  var plan = small_plan()
  plan.set_volunteer(ann, Volunteer { name: "Ann\u{a0}", phone: "\u{a0}" })
  plan.set_post(gate, Post { ..plan.posts[gate], spot: "By\u{a0} the\u{202f}oak." })
  expect write_all(plan) == write_all(small_plan())
}

test "nor does an accent that's pasted as a mark of its own, or a hint at where to break a line" {
  var typed = small_plan(), pasted = small_plan()
  typed.set_post(gate, Post { name: "Café", spot: "By the marshals' tent." })
  pasted.set_post(gate, Post { name: "Cafe\u{301}", spot: "By the mar\u{ad}shals' tent.\u{200b}" })
  expect write_all(pasted) == write_all(typed)
}

// This compares the slips with each other, so it shares nothing with the claims.
test "each meeting is on as many lines of one slip as of the other" (
  turns: List<Turn>,
  passes: List<Pass>,
) {
  plan = plan_of(turns, passes)
  slips = write_all(plan)
  for giver, giving in slips {
    for taker, taking in slips {
      for (gives, takes) in [(Kind.give, Kind.get), (Kind.finish, Kind.relieve)] {
        expect appointments(giving, gives, plan.name_of(taker))
          == appointments(taking, takes, plan.name_of(giver))
      }
    }
  }
}

fn appointments(lines: [Line], kind: Kind, partner: Str) -> List<(Text, Text)> {
  lines
    .filter(it => it.kind == kind and it.partner == partner)
    .map(it => (it.time, it.label))
    .sorted()
}
