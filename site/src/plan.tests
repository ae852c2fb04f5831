import ./fete { ann, ben, bens_shift, bens_stop, cat, dev, gate, gate_key, hall, small_plan }

test "a dropout's duties stay, unfilled, until a reserve takes them on" {
  var plan = small_plan()
  plan.remove_volunteer(ben)
  expect plan.shifts[bens_shift]
    == Shift { post: gate, start: 600, end: 720, cover: :unfilled("Ben") }
  expect plan.stops[bens_stop].holder == :unfilled("Ben")
  plan.replace_cover(:unfilled("Ben"), :filled(dev))
  expect plan.shifts[bens_shift].cover == :filled(dev)
  expect plan.stops[bens_stop].holder == :filled(dev)
}

table Member | id: VolunteerId {
  ann        | ann
  ben        | ben
  cat        | cat
  dev        | dev
}

type Move = drop_out(Member) | come_back(Member) | take_shift(Member, u8) | take_stop(Member, u8)

// The model knows whose each duty is by their id, and has no names to mix up.
test "dropouts who share a name each come back to just what's still theirs" (moves: List<Move>) {
  var plan = small_plan()
  for (who, name) in [(ben, "Ann"), (cat, "Ann"), (dev, "Ann (2)")] {
    plan.set_volunteer(who, Volunteer { name, phone: "{Int(who)}" })
  }

  var model = copy plan, away = Set<VolunteerId>()
  for move in moves {
    match move {
      :drop_out(member) => {
        plan.remove_volunteer(member.id)
        away.add(member.id)
      }
      :come_back(member) => {
        plan.bring_back(member.id)
        away.swap_remove(member.id)
      }
      :take_shift(member, _) | :take_stop(member, _) if away.has(member.id) => {}
      :take_shift(member, n) => {
        id = model.shifts.key_at(n % model.shifts.size)
        model.set_shift(id, Shift { ..model.shifts[id], cover: :filled(member.id) })
        plan.set_shift(id, model.shifts[id])
      }
      :take_stop(member, n) => {
        id = model.stops.key_at(n % model.stops.size)
        model.set_stop(id, Stop { ..model.stops[id], holder: :filled(member.id) })
        plan.set_stop(id, model.stops[id])
      }
    }

    expect plan.volunteers == model.volunteers.filter((who, _) => not away.has(who))
    for i, due in covers(model) {
      cover = covers(plan)[i]
      expect if due is some(:filled(who)) and away.has(who) {
        cover is some(:unfilled(_))
      } else {
        cover == due
      }
    }
  }

  expect json.try_decode<Plan>(json.encode(plan)) == plan
}

fn covers(plan: Plan) -> List<Cover?> {
  plan.shifts.values().map(it => some(it.cover)) + plan.stops.values().map(it => it.holder)
}

test "a post stays while a thing changes hands there" {
  var plan = small_plan()
  expect not plan.remove_post(gate)
  expect plan == small_plan()
  plan.remove_thing(gate_key)
  expect plan.remove_post(gate)
  expect (plan.posts.size, plan.shifts.size, plan.stops.size) == (1, 1, 0)
}

test "a saved plan reads back, unless a duty names someone who isn't in it" {
  saved = json.encode(small_plan())
  expect json.try_decode<Plan>(saved) == small_plan()
  expect json.try_decode<Plan>(saved.replace(`"filled":2`, `"filled":99`)) is none
}

fn with_bens_stop_tied(way: Way) -> Plan {
  var plan = small_plan()
  plan.tie(bens_stop, Tie { shift: bens_shift, way })
  plan
}

test "a tied handover follows its shift, and stays where it is once it's untied" {
  (way, time, post, who) = each(
    (Way.as_it_starts, 570, hall, dev),
    (Way.holder_only, 600, gate, dev),
    (Way.as_it_ends, 700, hall, ben),
  )
  followed = Stop { thing: gate_key, time, post, holder: :filled(who) }
  var plan = with_bens_stop_tied(way)
  plan.set_shift(bens_shift, Shift { post: hall, start: 570, end: 700, cover: :filled(dev) })
  expect plan.stops[bens_stop] == followed
  plan.untie(bens_stop)
  plan.set_shift(bens_shift, small_plan().shifts[bens_shift])
  expect plan.stops[bens_stop] == followed
}

test "a tie gives way to what's written by hand" {
  (way, once_moved, once_given) = each<(Way, Way?, Way?)>(
    (:as_it_starts, :holder_only, none),
    (:holder_only, :holder_only, none),
    (:as_it_ends, none, :as_it_ends),
  )
  var plan = with_bens_stop_tied(way)
  stop = plan.stops[bens_stop]
  (edited, left) = each(
    (stop, some(way)),
    (Stop { ..stop, time: 585 }, once_moved),
    (Stop { ..stop, post: hall }, once_moved),
    (Stop { ..stop, holder: :filled(dev) }, once_given),
    (Stop { ..stop, holder: none }, once_given),
  )
  plan.set_stop(bens_stop, edited)
  expect plan.stops[bens_stop] == edited and plan.ties.get(bens_stop)?.way == left
  expect plan.shifts == small_plan().shifts
}

test "what went to a removed shift's holder is left unfilled, and is no dropout's" {
  way = each(Way.all)
  var plan = with_bens_stop_tied(way)
  stop = plan.stops[bens_stop]
  plan.remove_volunteer(ben)
  plan.remove_shift(bens_shift)
  plan.bring_back(ben)
  expect plan.ties.is_empty()
  expect plan.stops[bens_stop]
    == if way == :as_it_ends { stop } else { Stop { ..stop, holder: :unfilled("") } }
}

test "a post's removal unties the handovers that go with its shifts" {
  var plan = with_bens_stop_tied(:holder_only)
  plan.set_stop(bens_stop, Stop { ..plan.stops[bens_stop], post: hall })
  expect plan.remove_post(gate) and plan.ties.is_empty()
  expect plan.stops[bens_stop]
    == Stop { thing: gate_key, time: 600, post: hall, holder: :unfilled("") }
}

test "a saved tie reads back, unless its handover or its shift is missing or disagrees" {
  plan = with_bens_stop_tied(:as_it_starts)
  saved = json.encode(plan)
  expect json.try_decode<Plan>(saved) == plan
  (good, bad) = each(
    ("as_it_starts", "as_it_ends"),
    (`"shift":8`, `"shift":7`),
    (`"shift":8`, `"shift":99`),
    (`"ties":[[12`, `"ties":[[99`),
  )
  expect json.try_decode<Plan>(saved.replace(good, bad)) is none
}

test "an id isn't used again after an Undo" {
  var plan = small_plan()
  undone = plan.add_volunteer(Volunteer { name: "Eve" })
  plan.restore(small_plan())
  expect plan.add_volunteer(Volunteer { name: "Fay" }) != undone
}

// The claims on slips call these too, so they couldn't notice a mistake here.
test "a name is given as it was typed, without spare spaces, or else as unnamed" {
  (typed, shown) = each((" Zoë  d'Arc ", some("Zoë d'Arc")), ("", none), (" \u{200b}", none))
  var plan = small_plan()
  who = plan.add_volunteer(Volunteer { name: typed })
  post = plan.add_post(Post { name: typed })
  thing = plan.add_thing(Thing { name: typed })
  expect plan.name_of(who) == (shown else "Unnamed volunteer")
  expect plan.post_name(post) == (shown else "Unnamed post")
  expect plan.thing_name(thing) == (shown else "Unnamed thing")
}
