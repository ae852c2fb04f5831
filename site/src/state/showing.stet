// What the coordinator is looking at.
import ../plan { VolunteerId }
import ../sample
import ./desk

var chosen_volunteer = sample.gatekeeper

// The choice is kept while its volunteer is missing, so that Undo brings their slip back.
pub live volunteer: VolunteerId? = if desk.plan.volunteers.has(@chosen_volunteer) {
  @chosen_volunteer
} else {
  desk.roll.first()
}

pub fn show_slip(who: VolunteerId) { @chosen_volunteer = who }

pub fn leaf_through(step: Int) {
  position = desk.roll.find(@volunteer else return) else return
  show_slip(desk.roll[(position + step).floor_mod(desk.roll.size)])
}
