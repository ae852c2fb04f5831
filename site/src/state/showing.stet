// What the coordinator is looking at.
import ../plan { Cover, PostId, ThingId, VolunteerId }
import ../sample
import ./desk

pub table Tab | label: Str {
  plan        | "Plan"
  slip        | "Slip"
  follow      | "Follow"
  checks      | "To sort out"
  issue       | "Issue"
}

// What the Issue tab lists.
pub table Tray | label: Str {
  stack        | "To print"
  all_slips    | "All slips"
  record       | "Record"
}

pub var tray = Tray.stack

pub fn show_tray(chosen: Tray) { @tray = chosen }

// A wide window has the plan beside the tabs, and a narrow one has it as one of them.
pub var is_narrow = window_is_narrow()
var chosen_tab = Tab.slip

pub live tabs: List<Tab> = Tab.all.filter(it => @is_narrow or it != :plan)
pub live tab = if @tabs.has(@chosen_tab) { @chosen_tab } else { Tab.slip }

task follow_window {
  loop {
    await Window.wait_for(["resize"])
    @is_narrow = window_is_narrow()
  }
}

fn window_is_narrow() -> Bool { Window.size().0 < 1000 }

pub fn show_tab(chosen: Tab) { @chosen_tab = chosen }

pub fn show_post(id: PostId) {
  if @is_narrow { @chosen_tab = :plan }
  Window.focus("post-{Int(id)}")
}

var chosen_volunteer = sample.gatekeeper

// The choice is kept while its volunteer is missing, so that Undo brings their slip back.
pub live volunteer: VolunteerId? = if desk.plan.volunteers.has(@chosen_volunteer) {
  @chosen_volunteer
} else {
  desk.roll.first()
}

pub fn show_slip(who: VolunteerId) {
  @chosen_volunteer = who
  @chosen_tab = :slip
}

pub fn leaf_through(step: Int) {
  position = desk.roll.find(@volunteer else return) else return
  show_slip(desk.roll[(position + step).floor_mod(desk.roll.size)])
}

pub fn is_on_show(cover: Cover?) -> Bool {
  @tab == :slip and cover is some(:filled(who)) and @volunteer == who
}

var chosen_thing: ThingId? = none

pub live thing: ThingId? = if @chosen_thing is some(id) and desk.plan.things.has(id) {
  id
} else {
  desk.plan.things.keys().first()
}

pub fn follow(id: ThingId) {
  @chosen_thing = id
  @chosen_tab = :follow
}
