import ./fete { ann, ben, bens_shift, bens_stop, cat, dev, gate, gate_key, small_plan }

test "a dropout's duties stay, unfilled, until a reserve takes them on" {
  var plan = small_plan()
  plan.remove_volunteer(ben)
  expect plan.shifts[bens_shift]
    == Shift { post: gate, start: 600, end: 720, cover: :unfilled("Ben") }
  expect plan.stops[bens_stop].holder == :unfilled("Ben")
  plan.replace_cover(:unfilled("Ben"), :filled(dev))
  expect plan.shifts[bens_shift].cover == :filled(dev)
  expect plan.stops[bens_stop].holder == :filled(dev)
}

table Member | id: VolunteerId {
  ann        | ann
  ben        | ben
  cat        | cat
  dev        | dev
}

type Move = drop_out(Member) | come_back(Member) | take_shift(Member, u8) | take_stop(Member, u8)

// The model knows whose each duty is by their id, and has no names to mix up.
test "dropouts who share a name each come back to just what's still theirs" (moves: List<Move>) {
  var plan = small_plan()
  for (who, name) in [(ben, "Ann"), (cat, "Ann"), (dev, "Ann (2)")] {
    plan.set_volunteer(who, Volunteer { name, phone: "{Int(who)}" })
  }

  var model = copy plan, away = Set<VolunteerId>()
  for move in moves {
    match move {
      :drop_out(member) => {
        plan.remove_volunteer(member.id)
        away.add(member.id)
      }
      :come_back(member) => {
        plan.bring_back(member.id)
        away.swap_remove(member.id)
      }
      :take_shift(member, _) | :take_stop(member, _) if away.has(member.id) => {}
      :take_shift(member, n) => {
        id = model.shifts.key_at(n % model.shifts.size)
        model.set_shift(id, Shift { ..model.shifts[id], cover: :filled(member.id) })
        plan.set_shift(id, model.shifts[id])
      }
      :take_stop(member, n) => {
        id = model.stops.key_at(n % model.stops.size)
        model.set_stop(id, Stop { ..model.stops[id], holder: :filled(member.id) })
        plan.set_stop(id, model.stops[id])
      }
    }

    expect plan.volunteers == model.volunteers.filter((who, _) => not away.has(who))
    for i, due in covers(model) {
      cover = covers(plan)[i]
      expect if due is some(:filled(who)) and away.has(who) {
        cover is some(:unfilled(_))
      } else {
        cover == due
      }
    }
  }

  expect json.try_decode<Plan>(json.encode(plan)) == plan
}

fn covers(plan: Plan) -> List<Cover?> {
  plan.shifts.values().map(it => some(it.cover)) + plan.stops.values().map(it => it.holder)
}

test "a post stays while a thing changes hands there" {
  var plan = small_plan()
  expect not plan.remove_post(gate)
  expect plan == small_plan()
  plan.remove_thing(gate_key)
  expect plan.remove_post(gate)
  expect (plan.posts.size, plan.shifts.size, plan.stops.size) == (1, 1, 0)
}

test "a saved plan reads back, unless a duty names someone who isn't in it" {
  saved = json.encode(small_plan())
  expect json.try_decode<Plan>(saved) == small_plan()
  expect json.try_decode<Plan>(saved.replace(`"filled":2`, `"filled":99`)) is none
}

expect tidy("  Gate \t key\n") == "Gate key"

test "an id isn't used again after an Undo" {
  var plan = small_plan()
  undone = plan.add_volunteer(Volunteer { name: "Eve" })
  plan.restore(small_plan())
  expect plan.add_volunteer(Volunteer { name: "Fay" }) != undone
}

// The claims on slips call these too, so they couldn't notice a mistake here.
test "a name is given as it was typed, without spare spaces, or else as unnamed" {
  (typed, shown) = each((" Zoë  d'Arc ", some("Zoë d'Arc")), ("", none), (" \u{200b}", none))
  var plan = small_plan()
  who = plan.add_volunteer(Volunteer { name: typed })
  post = plan.add_post(Post { name: typed })
  thing = plan.add_thing(Thing { name: typed })
  expect plan.name_of(who) == (shown else "Unnamed volunteer")
  expect plan.post_name(post) == (shown else "Unnamed post")
  expect plan.thing_name(thing) == (shown else "Unnamed thing")
}

table Piece    | typed: Str     | pasted: Str {
  letter       | "e"            | "e"
  capital      | "E"            | "E"
  space        | " "            | "\u{a0}"
  accent       | "é"            | "e\u{301}"
  two_accents  | "ệ"            | "e\u{302}\u{323}"
  hangul       | "한"           | "\u{1112}\u{1161}\u{11ab}"
  soft_hyphen  | ""             | "\u{ad}"
  may_break    | ""             | "\u{200b}"
  must_join    | ""             | "\u{2060}"
  // These do change what's drawn, so they have to stay.
  fraction     | "½"            | "½"
  joined_emoji | "👩\u{200d}🚒" | "👩\u{200d}🚒"
}

test "pasted words are tidied to just what would be typed for them" (pieces: List<Piece>) {
  (typed, pasted) = (pieces.map(it => it.typed).join(""), pieces.map(it => it.pasted).join(""))
  expect tidy(pasted) == typed.words().list().join(" ")
}
