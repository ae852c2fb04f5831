// The plan's chapter on its people.
import fields
import storage
import extra/data_table
import ../diary
import ../plan { Plan, Volunteer, VolunteerId }
import ../state/desk
import ../state/edits
import ./controls { DropOutButton, SlipButton }

data Row { id: Int, name: Text, phone: Text, duties: Text }
pub Row is fields.Fields

pub view Volunteers() {
  live rows = rows_of(desk.plan)
  live columns = [
    data_table.column("name", "Name"),
    data_table.column("phone", "Phone", sortable: false),
    data_table.column("duties", "Duties", cell_class: "wrap"),
    data_table.actions_column("Actions", width: 84),
  ]
  live table = data_table.table(@rows, row => "{row.id}", @columns, default_sort: "name")

  <div class="stack">
    <SignUpForm/>
    <data_table.Search table={@table} label="Search the volunteers"/>
    <data_table.Table
      table={@table}
      label="All volunteers"
      class="roster"
      empty="Nobody has signed up yet."
    >
      view cell(row, field) { <Cell row={row} field={field}/> }
    </data_table.Table>
    <data_table.Footer table={@table}/>
  </div>
}

fn rows_of(plan: Plan) -> List<Row> {
  plan.volunteers.map((who, it) => Row {
    id: Int(who),
    name: it.name,
    phone: it.phone,
    duties: duties(plan, who),
  })
}

fn duties(plan: Plan, who: VolunteerId) -> Text {
  shifts = plan.shifts.values()
    .filter(it => it.cover == :filled(who))
    .map(it => diary.for_shift(it).describe(plan))
  things = plan.things.keys()
    .filter(id => plan.stops.any((_, stop) => stop.thing == id and stop.holder == :filled(who)))
    .map(id => plan.thing_name(id))
  if shifts.is_empty() and things.is_empty() { "In reserve" } else { (shifts + things).join(", ") }
}

view Cell(row: Row, field: Text) {
  live who = VolunteerId(row.id)
  live name = desk.plan.name_of(@who)

  // These fields wait until they're finished, or the sorted row would move under the caret.
  match field {
    "name" => <input
      class="quiet name"
      aria-label="Name of {@name}"
      value={row.name}
      on.change={edits.set_details(@who, Volunteer { name: value, phone: row.phone })}
    />
    "phone" => <input
      class="quiet"
      type="tel"
      aria-label="Phone of {@name}"
      placeholder="No phone"
      value={row.phone}
      on.change={edits.set_details(@who, Volunteer { name: row.name, phone: value })}
    />
    "duties" => <span class="duties muted">{row.duties}</span>
    else => <span class="row-buttons">
      <SlipButton cover={:filled(@who)} duty_name={@name}/>
      <span>
        <DropOutButton
          class="ghost small icon muted"
          aria-label="{@name} drops out"
          data-tip="Drops out"
          who={@who}
        />
      </span>
    </span>
  }
}

view SignUpForm() {
  // A var would be lost whenever the plan is out of sight.
  live list = storage.slot("new volunteers", "", area: :unsent)

  <form on.submit={@list.set(edits.sign_up(@list.value))}>
    <textarea
      rows="2"
      aria-label="New volunteers"
      placeholder="Name, phone number. Type or paste one person to a line."
      value={@list.value}
      on.input={@list.set(value)}
    ></textarea>
    <button disabled={@list.value.is_blank()}>"Add volunteers"</button>
  </form>
}
