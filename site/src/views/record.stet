// Which revision each volunteer holds, and whether it's still right.
import fields
import locale
import extra/data_table
import ../plan { VolunteerId }
import ../register { Status }
import ../state/desk
import ../state/issuing
import ../state/showing
import ./controls { BringBackButton }
import ./status_badge { StatusBadge }

// A slip is withdrawn once its volunteer has left the plan.
type Standing = in_plan(Status) | withdrawn

fn Standing.label(self) -> Str {
  match self {
    :in_plan(status) => status.label
    :withdrawn => "Withdrawn"
  }
}

// `status` is the standing in words, which the table sorts and searches by.
data Entry {
  id: Int,
  name: Text,
  number: Int?,
  standing: Standing,
  status: Text,
  holds: Int?,
  issued: Moment?,
}

pub Entry is fields.Fields

pub view Record() {
  var query = data_table.Query {}
  live entries = (desk.roll + issuing.withdrawn.keys()).map(who => entry_for(who))
  live columns = [
    data_table.column("name", "Volunteer", cell_class: "wrap"),
    data_table.column("number", "No."),
    data_table.column("status", "Status"),
    data_table.column("holds", "Revision held"),
    data_table.column("issued", "Issued", cell_class: "wrap"),
  ]
  live table = data_table.table(
    narrow_to_number(@entries, @query.search.trim()),
    it => "{it.id}",
    @columns,
    @query,
    default_sort: "status",
    on.query: @query = value,
  )

  <section class="card stack record">
    <data_table.Search table={@table} label="Search the record"/>
    <data_table.Table
      table={@table}
      label="Issued slips"
      class="slips"
      empty="There are no slips yet."
    >
      view cell(entry, field) {
        who = VolunteerId(entry.id)
        match (field, entry.standing) {
          ("name", :in_plan(_)) => <button class="link" on.click={showing.show_slip(who)}>
            {entry.name}
          </button>
          ("number", _) => if entry.number is some(number) { "{number}" }
          ("status", :in_plan(status)) => <StatusBadge status={status}/>
          ("issued", _) => {
            if entry.issued is some(at) { {locale.date_time(at)} }
            // The pane has no room for a column of buttons.
            if desk.plan.dropouts.has(who) {
              <div><BringBackButton who={who} name={entry.name}/></div>
            }
          }
          else => "{@table.cell_text(entry, field)}"
        }
      }
    </data_table.Table>
    <data_table.Footer table={@table}/>
  </section>
}

// The table's own search would find 27 in every date in 2027, and bury the row of No. 27.
fn narrow_to_number(entries: [Entry], search: Str) -> List<Entry> {
  number = search.to_int() else return entries
  if not entries.any(it => it.number == number) { return entries }
  entries.filter(it => it.number == number or it.name.contains(search))
}

fn entry_for(who: VolunteerId) -> Entry {
  standing = match issuing.wordings.get(who) {
    some(lines) => Standing.in_plan(issuing.record.status(who, lines))
    none => Standing.withdrawn
  }

  var entry = Entry {
    id: Int(who),
    name: desk.plan.name_of(who),
    number: issuing.numbers.get(who),
    standing,
    status: standing.label(),
    holds: none,
    issued: none,
  }

  if issuing.record.copies.get(who) is some(held) {
    entry.holds = held.revision
    entry.issued = held.at
    if standing == :withdrawn { entry.name = held.name() }
  }

  entry
}
