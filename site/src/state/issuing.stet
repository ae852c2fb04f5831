// Which slips have been issued. The plan's Undo leaves this alone, since undoing an edit doesn't
// take the paper out of anyone's hand.
import storage
import extra/undo
import widgets/dialog
import widgets/toasts
import ../numbering
import ../plan { VolunteerId }
import ../register { Register, Slip }
import ./desk
import ./slots

const storage_key = "issued"

var history = undo.History<Register>.new(max_steps: 20)

live saved =
  storage.slot(storage_key, Register(), area: :unsent, on.outside_change: @history.clear())

live to_print = @record.stack(@wordings)

pub live record = @saved.value
pub live is_unreadable = @saved.is_unreadable
pub live numbers = numbering.assign(@record, desk.roll_with_dropouts)
pub live wordings = numbering.put_on(desk.unnumbered, @numbers)
pub live stack = desk.roll.filter(who => @to_print.has(who))
pub live can_take_back = @history.can_undo()

// Those who were given a slip, and have since left the plan.
pub live withdrawn = @record.copies.filter((who, _) => not desk.plan.volunteers.has(who))

pub fn slip_of(who: VolunteerId) -> Slip { @record.slip(who, @wordings[who]) }

pub fn mark_issued(people: [VolunteerId]) {
  if not desk.may_save() { return }
  now = Clock.now()
  var next = copy @record
  for who, lines in @wordings {
    if people.has(who) { next.issue(who, lines, now) }
  }

  @history.record(@record)
  @saved.set(next)
  toasts.show("Marked {people.size.with_noun("slip", "slips")} as issued.", kind: :success)
}

// For when slips were marked by mistake.
pub action take_back() {
  skip if running

  is_sure = await dialog.confirm(
    "Take back the last issue?",
    detail: "Do this only if those slips were never handed out. The record will forget them.",
    accept: "Take it back",
    is_destructive: true,
  )

  if not is_sure or not desk.may_save() { return }
  var earlier = copy @record
  if @history.undo(edit earlier) { @saved.set(earlier) }
}

pub fn load(other: Register) {
  @history.clear()
  slots.overwrite(@saved, storage_key, other)
}
