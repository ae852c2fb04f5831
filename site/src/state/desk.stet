// The plan that's being written, and what follows from it.
import locale
import storage
import extra/undo
import widgets/toasts
import ../checks
import ../hours
import ../plan { Plan, VolunteerId }
import ../sample
import ../wording
import ./slots

const storage_key = "plan"

// `made_by` names the edit that led to this plan, as in "adding a shift".
data Version { plan: Plan, made_by: Text }

var history = undo.History<Version>.new(max_steps: 200)
var last_edit = ""

// While this is true, Undo already has a step that the next keystroke joins.
var is_typing = false

// Undo mustn't erase what was written in another tab.
live saved =
  storage.slot(storage_key, sample.walk, area: :unsent, on.outside_change: forget_history())

// The sample is for a first visit. It mustn't stand in for a plan that can't be read.
pub live plan = if @is_unreadable { Plan() } else { @saved.value }
pub live is_unreadable = @saved.is_unreadable
pub live can_undo = @history.can_undo()
pub live can_redo = @history.can_redo()
pub live unnumbered = wording.write_all(@plan)
pub live shift_names = @plan.shift_names()
pub live scale = hours.of(@plan)
pub live vacancies = checks.vacancies(@plan)
pub live warnings = checks.warnings(@plan)
pub live problem_count = @vacancies.size + @warnings.size

// Both are in order of name. Slips go by the roll, and their numbers by the one with dropouts.
pub live roll_with_dropouts = by_name(@plan)
pub live roll = @roll_with_dropouts.filter(who => @plan.volunteers.has(who))

fn by_name(of: Plan) -> List<VolunteerId> {
  var people = of.names_as_added()
  locale.sort_by(edit people, ((_, name)) => name)
  people.map(((who, _)) => who)
}

// A plan that can't be read, and its record, stay as they are until the File menu replaces them.
// Hiding the controls isn't enough, since a question may be open when the damage is found.
pub fn may_save() -> Bool { not @is_unreadable }

// Makes an edit that's a step of its own for Undo, apart from any typing before or after it.
pub fn change(name: Str, make_change: fn(edit Plan)) {
  end_typing()
  save_change(name, make_change, is_keystroke: false)
}

// Makes the edit for one keystroke. A run of them in one field is one step for Undo.
pub fn type_change(name: Str, make_change: fn(edit Plan)) {
  save_change(name, make_change, is_keystroke: true)
}

pub fn end_typing() { @is_typing = false }

fn save_change(name: Str, make_change: fn(edit Plan), is_keystroke: Bool) {
  if not may_save() { return }
  var next = copy @plan
  make_change(edit next)
  if next == @plan { return }
  if not @is_typing {
    @history.record(Version { plan: @plan, made_by: @last_edit })
  }

  @is_typing = is_keystroke
  @last_edit = name
  @saved.set(next)
}

pub fn step_back() {
  var version = Version { plan: @plan, made_by: @last_edit }
  if not @history.undo(edit version) { return }
  toasts.show("Undid {@last_edit}.", duration: 3s)
  restore(version)
}

pub fn step_forward() {
  var version = Version { plan: @plan, made_by: @last_edit }
  if not @history.redo(edit version) { return }
  toasts.show("Redid {version.made_by}.", duration: 3s)
  restore(version)
}

fn restore(version: Version) {
  if not may_save() { return }
  @is_typing = false
  @last_edit = version.made_by
  @saved.change(it => it.restore(version.plan))
}

pub fn load(other: Plan) {
  forget_history()
  slots.overwrite(@saved, storage_key, other)
}

fn forget_history() {
  @history.clear()
  @is_typing = false
}
