// Shows which shift a handover goes with, and ties it, changes its tie or unties it.
import icons { Icon }
import widgets/menus
import ../clock
import ../plan { ShiftId, StopId, Tie, Way }
import ../state/desk
import ../state/edits
import ./picker { cover_text }

// `what` names the handover for a screen reader.
pub view TiePicker(stop: StopId, what: Str) {
  live tie = desk.plan.ties.get(stop)
  live text = if @tie is some(tie) { "{tie.way.label}: {describe(tie.shift)}" } else { "Not tied" }

  <menus.Popover
    class="plain quiet tie"
    class.tied={@tie is not none}
    aria-label="Tie of {what}: {@text}"
    popup_label="Tie of {what}"
    popup_class="tie-form"
  >
    view label() {
      <Icon name={if @tie is none { icons.unlink } else { icons.link }}/>{@text}
    }
    if first_offer(stop) is some(offer) {
      <TieForm stop={stop} offer={offer}/>
    } else {
      <p>"Add a shift first, so that there's one to tie it to."</p>
    }
  </menus.Popover>
}

fn describe(id: ShiftId) -> Text {
  shift = desk.plan.shifts[id]
  "{desk.shift_names[id]}, {clock.span(shift.start, shift.end)}"
}

// The tie that it has, or else a shift of whoever gets the thing, since that's likeliest.
fn first_offer(stop: StopId) -> Tie? {
  if desk.plan.ties.get(stop) is some(tie) { return tie }
  (shifts, holder) = (desk.plan.shifts, desk.plan.stops.get(stop)?.holder)
  theirs = shifts.keys().first_where(id => shifts[id].cover == holder)
  Tie { shift: theirs else try shifts.keys().first(), way: :as_it_starts }
}

// Nothing changes until both are chosen, since the wrong way would overwrite the handover's time.
view TieForm(stop: StopId, offer: Tie) {
  var picked = offer.shift
  var way = offer.way

  // Undo, or another tab, may remove the shift that was picked.
  live shift = if desk.plan.shifts.has(@picked) { @picked } else { offer.shift }

  fn tie() {
    menus.close_popover()
    edits.tie(stop, Tie { shift: @shift, way: @way })
  }

  fn untie() {
    menus.close_popover()
    edits.untie(stop)
  }

  <form on.submit={tie()}>
    <label>
      "Shift"
      <select autofocus value={Int(@shift)} on.change={@picked = ShiftId(value)}>
        for post in desk.plan.posts.keys() key Int(post) {
          for id, it in desk.plan.shifts.filter((_, it) => it.post == post) key Int(id) {
            <option value="{Int(id)}">"{describe(id)}, {cover_text(it.cover)}"</option>
          }
        }
      </select>
    </label>
    <fieldset aria-label="Way">
      for choice in Way.all {
        <label>
          <input
            type="radio"
            name="way"
            aria-label={choice.label}
            checked={@way == choice}
            on.change={@way = choice}
          />
          <span>{choice.label}<small class="muted">{meaning(choice)}</small></span>
        </label>
      }
    </fieldset>
    <div class="row">
      <button class="small primary">"Tie"</button>
      if desk.plan.ties.has(stop) {
        <button type="button" class="small" on.click={untie()}>"Untie"</button>
      }
    </div>
  </form>
}

table meaning(way: Way) -> Str {
  :as_it_starts => "The time, place and holder are the shift's."
  :holder_only  => "It goes to whoever has the shift, at its own time and place."
  :as_it_ends   => "The time and place are the shift's, and you choose who gets it."
}
