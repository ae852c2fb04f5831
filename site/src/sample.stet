// The walk that the page opens with. Its people are invented, and its phone numbers are from the
// range that's kept for fiction.
import ./clock { Time }
import ./plan {
  Cover, Heading, Plan, Post, PostId, Shift, Stop, Thing, Volunteer, VolunteerId, simply_unfilled,
}
import ./tying

pub const walk = build()

// Her slip is shown first, since it has a relief and a handover at each end of the shift.
pub const gatekeeper = find_volunteer(walk, "Priya Nair") else panic("she's in the rota")

fn build() -> Plan {
  var plan = Plan()
  plan.set_heading(Heading {
    title: "Wendle Valley Hospice Walk",
    date: "Saturday 15 May 2027",
    contact: "Ring Helen, the coordinator, on 07700 900100. In an emergency, ring 999 first.",
    briefing: "Wear your yellow tabard. If your relief is late, stay put and ring in.",
  })

  add_start(edit plan)
  add_route(edit plan)
  add_finish(edit plan)
  add_things(edit plan)
  _ = tying.tie_all(edit plan)
  for reserve in ["Jo Whitlock", "Kwame Boateng", "Lena Fischer", "Ravi Menon", "Sue Pickering"] {
    _ = enlist(edit plan, reserve)
  }

  plan
}

fn add_start(edit plan: Plan) {
  add_post(
    edit plan,
    "Field Gate",
    "The five-bar gate on Church Lane, on the verge side.",
    "Keep the gate locked, except to let in the ambulance or the water van.",
    [
      ("7:30", "10:00", "Tom Ashworth"), ("10:00", "13:00", "Priya Nair"),
      ("13:00", "16:30", "Gareth Bevan"),
    ],
  )
  add_post(
    edit plan,
    "Walk HQ",
    "The cricket pavilion, at the trestle table inside the door.",
    "Log every radio call, and keep the count of walkers who are still out.",
    [("7:00", "12:00", "Margaret Okafor"), ("12:00", "17:00", "Colin Hartley")],
  )
  add_post(
    edit plan,
    "Car Park",
    "Glebe Meadow, at the end of the row that's filling.",
    "Fill from the far hedge. The front row is for blue badges.",
    [
      ("7:30", "10:30", "Dan Kowalski, Fiona Reid, Imran Shah"),
      ("10:30", "13:30", "Beth Lomax, Owen Pryce"),
      ("13:30", "16:30", "Nina Petrova, Stuart Bell"),
    ],
  )
  add_post(
    edit plan,
    "Registration",
    "The white marquee beside the scoreboard.",
    "Tick off each walker, and give them a number and a map.",
    [
      ("8:00", "9:30", "Alice Thornton, Hassan Ali, Joyce Mbeki"),
      ("9:30", "11:00", "Carol Dunne, Wei Zhang, Pete Sandford"),
    ],
  )
  add_post(
    edit plan,
    "Start Line",
    "Under the bunting at the lychgate.",
    "Send walkers off in twenties, two minutes apart.",
    [("8:30", "11:00", "Rosa Delgado, Alan Frith")],
  )
}

fn add_route(edit plan: Plan) {
  add_post(
    edit plan,
    "Mill Lane Crossing",
    "Mile 2. One of you on each kerb, by the postbox.",
    "Hold the walkers, never the traffic.",
    [
      ("9:00", "10:30", "Marcus Webb, Ingrid Olsen"),
      ("10:30", "12:00", "Aisha Rahman, Neil Cartwright"),
    ],
  )
  add_post(
    edit plan,
    "Beacon Hill",
    "Mile 4. The stile just below the trig point.",
    "Stamp each card, and radio HQ when the last walker has passed.",
    [
      ("9:30", "11:30", "Duncan Moss, Yuki Tanaka"),
      ("11:30", "13:30", "Erin Gallagher, Femi Adeyemi"),
    ],
  )
  add_post(
    edit plan,
    "Lock Cottage",
    "Mile 6. The water table on the towpath.",
    "Keep forty cups filled, and the dog bowl too.\nStand between the children and the lock.",
    [
      ("10:00", "12:00", "Grace Holloway, Sanjay Patel, Ted Birch"),
      ("12:00", "14:00", "Moira Kerr, Luca Romano, Holly Vance"),
    ],
  )
  add_post(
    edit plan,
    "Stepping Stones",
    "Mile 7. One of you on each bank.",
    "If the third stone is under water, send everyone round by the footbridge.",
    [
      ("10:30", "12:30", "Chris Yeo, Bridget Nolan"),
      ("12:30", "14:30", "Samir Haddad, Kate Ellery"),
    ],
  )
  add_post(
    edit plan,
    "Station Road",
    "Mile 9. The zebra crossing outside the Railway Arms.",
    "Point walkers left, and tell them there's a mile to go.",
    [("11:00", "13:15", "Victor Lam, Olive Marsh"), ("13:15", "15:30", "Zoe Farrow, Ian Tuckett")],
  )
}

fn add_finish(edit plan: Plan) {
  add_post(
    edit plan,
    "First Aid Tent",
    "The green tent between the pavilion and the finish.",
    "Write every treatment in the accident book, even a plaster.",
    [("8:30", "12:30", "Ruth Abrams"), ("12:30", "16:30", "Leon Baptiste")],
  )
  add_post(
    edit plan,
    "Finish Line",
    "The balloon arch on the village green.",
    "Take each walker's number before you give them a medal.",
    [
      ("11:30", "14:00", "Maya Singh, Harry Quill, Dot Fairley"),
      ("14:00", "16:30", "Elena Costa, Josh Underhill, Tess Oakley"),
    ],
  )
  add_post(
    edit plan,
    "Tea Tent",
    "Behind the urns, next to the war memorial.",
    "Tea is free to walkers. Cake is £2, and the allergy list is on the lid.",
    [
      ("11:00", "14:00", "Barbara Finch, Noor Karimi"),
      ("14:00", "16:30", "Wendy Cole, Arthur Penn, Lily Chen"),
    ],
  )
}

fn add_things(edit plan: Plan) {
  add_thing(edit plan, "Gate key", "It's on a red float, and there is no spare.", [
    ("7:00", "Walk HQ", "Margaret Okafor"),
    ("7:15", "Walk HQ", "Tom Ashworth"),
    ("10:00", "Field Gate", "Priya Nair"),
    ("13:00", "Field Gate", "Gareth Bevan"),
    ("16:45", "Walk HQ", "Colin Hartley"),
  ])
  add_thing(edit plan, "Radio 1", "Use channel 4, and call HQ as soon as you have it.", [
    ("8:30", "Walk HQ", "Marcus Webb"),
    ("10:30", "Mill Lane Crossing", "Aisha Rahman"),
    ("12:30", "Stepping Stones", "Samir Haddad"),
    ("15:15", "Walk HQ", "Colin Hartley"),
  ])
  add_thing(edit plan, "Radio 2", "Use channel 4, and call HQ as soon as you have it.", [
    ("8:45", "Walk HQ", "Duncan Moss"),
    ("11:30", "Beacon Hill", "Erin Gallagher"),
    ("14:15", "Station Road", "Zoe Farrow"),
    ("16:00", "Walk HQ", "Colin Hartley"),
  ])
  add_thing(edit plan, "First aid bag", "Keep it with you, and never in a locked car.", [
    ("8:30", "First Aid Tent", "Ruth Abrams"),
    ("9:15", "First Aid Tent", "Grace Holloway"),
    ("12:00", "Lock Cottage", "Moira Kerr"),
    // This gap is left for the visitor to find.
    ("14:00", "Lock Cottage", ""),
    ("15:00", "First Aid Tent", "Leon Baptiste"),
  ])
  add_thing(edit plan, "Cash tin", "Count it together whenever it changes hands.", [
    ("7:45", "Walk HQ", "Alice Thornton"),
    ("9:30", "Registration", "Carol Dunne"),
    ("11:15", "Tea Tent", "Barbara Finch"),
    ("14:00", "Tea Tent", "Wendy Cole"),
  ])
}

// Each turn in the rota has a start, an end and the names of those on it.
fn add_post(edit plan: Plan, name: Str, spot: Str, instructions: Str, rota: [(Str, Str, Str)]) {
  post = plan.add_post(Post { name, spot, instructions })
  for (start, end, names) in rota {
    for person in names.split_text(", ") {
      cover = enlist(edit plan, person)
      plan.add_shift(Shift { post, start: at(start), end: at(end), cover })
    }
  }
}

// Each stop has a time, a post and a holder. Everything is put away at HQ at five.
fn add_thing(edit plan: Plan, name: Str, note: Str, stops: [(Str, Str, Str)]) {
  thing = plan.add_thing(Thing { name, note })
  for (time, place, person) in stops {
    holder = enlist(edit plan, person)
    plan.add_stop(Stop { thing, time: at(time), post: post_named(plan, place), holder })
  }

  plan.add_stop(Stop { thing, time: at("17:00"), post: post_named(plan, "Walk HQ"), holder: none })
}

fn enlist(edit plan: Plan, name: Str) -> Cover {
  if name == "" { return simply_unfilled }
  phone = "07700 900{101 + plan.volunteers.size * 13}"
  :filled(find_volunteer(plan, name) else plan.add_volunteer(Volunteer { name, phone }))
}

fn find_volunteer(plan: Plan, name: Str) -> VolunteerId? {
  plan.volunteers.keys().first_where(id => plan.name_of(id) == name)
}

fn post_named(plan: Plan, name: Str) -> PostId {
  plan.posts.keys().first_where(id => plan.post_name(id) == name) else panic("no such post")
}

fn at(time: Str) -> Time { clock.parse(time) else panic("not a time") }
