// A line for a first visit, which suggests the next thing to try with the sample walk.
import storage
import ../sample
import ../state/desk
import ../state/issuing
import ../state/showing { Tab }
import ./controls { RemoveButton }

table Tip  | lead: Str                                       | link: Str                                 | tab: Tab {
  issue    | "This is a sample walk. Click any words in the plan to change them, and then" | "mark the slips as issued" | :issue
  drop_out | "It's the morning of the walk, and the phone rings." | "Pick a slip, and press “Drops out”" | :slip
  stand_in | "Their duties are still in the plan, unfilled." | "Choose a stand-in"                       | :checks
  reprint  | "Only the slips whose words changed need printing again." | "See the replacements"          | :issue
}

pub view Welcome() {
  live dismissed = storage.slot("tips dismissed", false)
  live tip = next_tip()

  if not @dismissed.value and desk.plan.heading.title == sample.walk.heading.title {
    <aside class="welcome">
      <p>
        "{@tip.lead} "
        <button class="link" on.click={showing.show_tab(@tip.tab)}>{@tip.link}</button>
      </p>
      <RemoveButton label="Hide these tips" on.click={@dismissed.set(true)}/>
    </aside>
  }
}

fn next_tip() -> Tip {
  if issuing.record.copies.is_empty() { return :issue }
  if desk.vacancies.any(vacancy => vacancy.dropout is not none) { return :stand_in }
  if issuing.stack.is_empty() { :drop_out } else { :reprint }
}
