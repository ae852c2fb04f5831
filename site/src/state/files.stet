// Saves the event as a file, or replaces it with another.
import browser
import json { Json }
import widgets/dialog
import widgets/toasts
import ../plan { Plan }
import ../register { Register }
import ../typed_text { tidy }
import ./desk
import ./issuing
import ./printing { Printed }

// The record and the prints go with the plan, so that another computer knows which slips to
// reprint, and which have changed since they were printed. Older copies have no prints.
data EventFile is Json { plan: Plan, issued: Register, printed: Printed = Printed {} }

pub fn download() {
  title = tidy(desk.plan.heading.title)
  text =
    json.encode(EventFile { plan: desk.plan, issued: issuing.record, printed: printing.printed })
  Files.download(File([text], "{if title == "" { "Duty slips" } else { title }}.json"))
}

pub action open(file: File) {
  queue if running

  text = await Files.read_text(file)
  match json.try_decode<EventFile>(text else "") {
    some(opened) => await ask_to_replace(opened)
    none => toasts.show("That isn't a plan that was saved from this page.", kind: :error)
  }
}

pub action start_again(plan: Plan) {
  skip if running

  await ask_to_replace(EventFile { plan, issued: Register() })
}

fn ask_to_replace(next: EventFile) {
  advice = if desk.is_unreadable { "" } else { " To keep them, save a copy first." }
  is_sure = await dialog.confirm(
    "Replace this plan?",
    detail: "Its record of issued slips goes too, and Undo can't bring either back.{advice}",
    accept: "Replace",
    is_destructive: true,
  )

  if is_sure { replace_event(next) }
}

fn replace_event(next: EventFile) {
  desk.load(next.plan)
  issuing.load(next.issued)
  printing.load(next.printed)
}
