// Follows the things through the day, and one of them from hand to hand.
import ../clock
import ../custody { Leg }
import ../plan { ThingId }
import ../state/desk
import ../state/showing
import ./picker { CoverPicker }

pub view FollowTab() {
  if showing.thing is some(followed) {
    <section class="card chart" aria-label="Who holds each thing">
      <Axis/>
      for thing in desk.plan.things.keys() key Int(thing) {
        <ThingBar thing={thing} is_followed={thing == followed}/>
      }
    </section>
    <Journey name={desk.plan.thing_name(followed)} legs={custody.route(desk.plan, followed)}/>
  } else {
    <p class="empty">"Add a thing to the plan, such as a key, and you can follow it here."</p>
  }
}

view Axis() {
  <div class="lane" aria-hidden="true">
    <span></span>
    <span class="track axis">
      for hour in desk.scale.first..=desk.scale.last {
        <span style.left="{desk.scale.percent(hour * 60)}%">{hour.zero_pad(2)}</span>
      }
    </span>
  </div>
}

view ThingBar(thing: ThingId, is_followed: Bool) {
  name = desk.plan.thing_name(thing)

  <button
    class="plain lane"
    aria-label="Follow {name}"
    aria-pressed={is_followed}
    on.click={showing.follow(thing)}
  >
    <b>{name}</b>
    <span class="track">
      for leg in custody.route(desk.plan, thing) key Int(leg.id) {
        if leg.is_put_away() { continue }
        holder = if leg.stop.holder is some(:filled(who)) {
          desk.plan.name_of(who)
        } else {
          "Nobody"
        }
        <span
          class="leg"
          class.gap={leg.is_gap()}
          data-tip="{holder}, {leg.span()}"
          style.left="{desk.scale.percent(leg.stop.time)}%"
          style.right="{100.0 - desk.scale.percent(leg.until else (desk.scale.last * 60))}%"
        >
          <span>{holder.cut(' ').0}</span>
        </span>
      }
    </span>
  </button>
}

view Journey(name: Str, legs: [Leg]) {
  gaps = legs.filter(leg => leg.is_gap()).map(leg => leg.span())

  <section class="card journey">
    <header>
      <h2>{name}</h2>
      if legs.all(leg => leg.is_put_away()) {
        <span class="badge warning">"Nobody ever holds it"</span>
      } else if gaps.is_empty() {
        <span class="badge success">"Always in someone's hands"</span>
      } else {
        <span class="badge danger">"Nobody holds it {gaps.join(", ")}"</span>
      }
    </header>
    <ol>
      for leg in legs key Int(leg.id) {
        <li class.unheld={leg.is_gap()}>
          <time>"{clock.text(leg.stop.time)} "</time>
          <div class="stop">
            <b>"{desk.plan.post_name(leg.stop.post)} "</b>
            <Holder name={name} leg={leg}/>
          </div>
        </li>
      }
    </ol>
  </section>
}

view Holder(name: Str, leg: Leg) {
  how_long = if leg.until is some(end) {
    "for {clock.length(end - leg.stop.time)}"
  } else {
    "from then on"
  }

  <div class="holder">
    if leg.stop.holder is some(:filled(who)) {
      <span>
        <button class="link" on.click={showing.show_slip(who)}>{desk.plan.name_of(who)}</button>
        " holds it {how_long}"
      </span>
    } else if leg.is_put_away() {
      "Put away"
    } else {
      <span class="danger">"Nobody holds it {how_long} "</span>
      <span>
        <CoverPicker
          duty={:stop(leg.id)}
          cover={leg.stop.holder}
          what="Holder of {name} {leg.span()}"
        />
      </span>
    }
  </div>
}
