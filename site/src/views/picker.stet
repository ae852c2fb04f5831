// Chooses who does a duty, with those who suit it best first.
import icons { Icon }
import text_search
import widgets/combobox
import widgets/menus
import ../diary { Duty, Fit }
import ../plan { Cover }
import ../sign_ups
import ../state/desk
import ../state/edits { Choice }
import ../typed_text { tidy }

// A button that shows who has a duty. `what` names the duty for a screen reader.
pub view CoverPicker(duty: Duty, cover: Cover?, what: Str) {
  live text = cover_text(cover)

  <menus.Popover
    class="plain quiet cover"
    class.unfilled={cover is some(:unfilled(_))}
    class.left={cover is none}
    aria-label="{what}: {@text}"
    popup_label={what}
  >
    view label() {
      if cover is some(:unfilled(_)) { <Icon name={icons.user_plus}/> }
      {@text}
    }
    <Choices duty={duty} cover={cover}/>
  </menus.Popover>
}

pub fn cover_text(cover: Cover?) -> Text {
  holder = cover else return "Left there"
  if holder is :filled(who) { return desk.plan.name_of(who) }
  if holder.dropout() is some(name) { "Unfilled, was {name}" } else { "Unfilled" }
}

view Choices(duty: Duty, cover: Cover?) {
  var typed = ""

  live others = desk.roll.filter(who => cover != :filled(who))
  live ranked = diary.candidates(desk.plan, @others, diary.for_duty(desk.plan, duty))
  live matches = @ranked
    .filter(it => text_search.contains(desk.plan.name_of(it.who), tidy(@typed)))
    .map(it => Choice.volunteer(it))

  fn choose(choice: Choice) {
    menus.close_popover()
    edits.fill(duty, choice)
  }

  <div class="choices">
    <combobox.Combobox
      aria-label="Find or add a volunteer"
      placeholder="Find or add a volunteer"
      autofocus
      mode={:always_open}
      text={@typed}
      options={@matches + newcomer(@typed)}
      on.input={@typed = value}
      on.pick={choose(value)}
    >
      view row(choice) { <ChoiceRow choice={choice}/> }
    </combobox.Combobox>
    // These aren't in the list, where a hasty Enter would pick them.
    <div class="row">
      if cover is not some(:unfilled(_)) {
        <button class="small" on.click={choose(:nobody)}>"Leave it unfilled"</button>
      }
      if duty is :stop(_) and cover is not none {
        <button class="small" on.click={choose(:leave_there)}>"It's left there"</button>
      }
    </div>
  </div>
}

fn newcomer(name: Str) -> List<Choice> {
  if name.is_blank() or sign_ups.is_listed(desk.plan, name) { [] } else { [:newcomer(tidy(name))] }
}

view ChoiceRow(choice: Choice) {
  <span class="choice">
    match choice {
      :volunteer(candidate) => {
        "{desk.plan.name_of(candidate.who)} "
        <FitNote fit={candidate.fit}/>
      }
      :newcomer(name) => <i>"Add “{name}” as a new volunteer"</i>
      :nobody | :leave_there => {}
    }
  </span>
}

pub view FitNote(fit: Fit) {
  match fit {
    :on_the_spot => <small class="success">"already there"</small>
    :in_reserve => <small class="success">"in reserve"</small>
    :free => <small class="muted">"free then"</small>
    :busy(booking) => <small class="danger">"at {booking.describe(desk.plan)}"</small>
  }
}
