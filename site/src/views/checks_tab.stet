// Unfilled duties, with ways to fill them, and anything else that looks wrong.
import icons { Icon }
import ../checks { About }
import ../diary
import ../plan { simply_unfilled }
import ../state/desk
import ../state/edits
import ../state/showing
import ./controls { BringBackButton }
import ./picker { CoverPicker, FitNote }

const most_suggestions = 3

pub view ChecksTab() {
  live dropouts = Map.of(desk.vacancies.filter_map(it => it.dropout), name => (name, true)).keys()

  for name in @dropouts { <Vacancies dropout={name}/> }
  <Vacancies dropout={none}/>
  if not desk.warnings.is_empty() {
    <Warnings/>
  } else if desk.vacancies.is_empty() {
    <div class="card empty">
      <Icon name={icons.circle_check}/>
      <h2>"Nothing to sort out"</h2>
      <p>"Every duty is filled, every thing is held, and nobody is in two places at once."</p>
    </div>
  }
}

// The duties that one dropout left, or else those that are no dropout's.
view Vacancies(dropout: Text?) {
  live vacancies = desk.vacancies.filter(it => it.dropout == dropout)

  if @vacancies.is_empty() { return }
  <section class="card vacancies">
    <header class="row">
      if dropout is some(name) {
        <h2>"{name} dropped out"</h2>
        if desk.plan.left_by.get(name) is some(who) { <BringBackButton who={who} name={name}/> }
      } else {
        <h2>"Unfilled duties"</h2>
      }
    </header>
    <ul>
      for i, vacancy in @vacancies key i {
        <li>
          <p>{vacancy.text}</p>
          <span>
            <CoverPicker duty={vacancy.duty} cover={simply_unfilled} what={vacancy.text}/>
          </span>
        </li>
      }
    </ul>
    if dropout is some(name) { <StandIns dropout={name}/> }
  </section>
}

view StandIns(dropout: Text) {
  live free = diary.candidates(desk.plan, desk.roll, diary.for_duty(desk.plan, :left_by(dropout)))
    .filter(it => it.fit is not :busy(_))
    .sorted_by(it => it.fit != :in_reserve)

  <p class="caption muted">
    if @free.is_empty() { "Nobody is free for all of it" } else { "Give it all to" }
  </p>
  <div class="row stand-ins">
    for candidate in @free[..min(@free.size, most_suggestions)] key Int(candidate.who) {
      name = desk.plan.name_of(candidate.who)
      <button
        aria-label="{name} stands in for {dropout}"
        on.click={edits.fill(:left_by(dropout), :volunteer(candidate))}
      >
        "{name} "
        <FitNote fit={candidate.fit}/>
      </button>
    }
  </div>
}

view Warnings() {
  <section class="card warnings">
    <h2>"Worth a look"</h2>
    <ul>
      for i, warning in desk.warnings key i {
        <li>
          <p>{warning.text}</p>
          <button class="small" aria-label="Show: {warning.text}" on.click={show(warning.about)}>
            "Show"
          </button>
        </li>
      }
    </ul>
  </section>
}

fn show(about: About) {
  match about {
    :volunteer(who) => showing.show_slip(who)
    :post(id) => showing.show_post(id)
    :thing(id) => showing.follow(id)
  }
}
