// Which revision each volunteer holds, and whether it's still right.
import fields
import locale
import extra/data_table
import ../plan { VolunteerId }
import ../register { Status }
import ../state/desk
import ../state/issuing
import ../state/showing
import ./controls { BringBackButton }

data Entry { id: Int, name: Text, number: Int?, status: Text, holds: Int?, issued: Moment? }
pub Entry is fields.Fields

table tone(status: Status) -> Literal {
  :changed  => "danger"
  :unissued => "warning"
  :current  => "success"
}

pub view StatusBadge(status: Status) {
  <span class="badge slip-status {tone(status)}">{status.label}</span>
}

pub view Record() {
  var query = data_table.Query {}
  live entries = (desk.roll + issuing.withdrawn.keys()).map(who => entry_for(who))
  live columns = [
    data_table.column("name", "Volunteer", cell_class: "wrap"),
    data_table.column("number", "No."),
    data_table.column("status", "Status"),
    data_table.column("holds", "Revision held"),
    data_table.column("issued", "Issued", cell_class: "wrap"),
  ]
  live table = data_table.table(
    narrow_to_number(@entries, @query.search.trim()),
    it => "{it.id}",
    @columns,
    @query,
    default_sort: "status",
    on.query: @query = value,
  )

  <section class="card stack record">
    <data_table.Search table={@table} label="Search the record"/>
    <data_table.Table
      table={@table}
      label="Issued slips"
      class="slips"
      empty="There are no slips yet."
    >
      view cell(entry, field) {
        who = VolunteerId(entry.id)
        match (field, status_of(who)) {
          ("name", some(_)) => <button class="link" on.click={showing.show_slip(who)}>
            {entry.name}
          </button>
          ("number", _) => if entry.number is some(number) { "{number}" }
          ("status", some(status)) => <StatusBadge status={status}/>
          ("issued", _) => {
            if entry.issued is some(at) { {locale.date_time(at)} }
            // The pane has no room for a column of buttons.
            if desk.plan.dropouts.has(who) {
              <div><BringBackButton who={who} name={entry.name}/></div>
            }
          }
          else => "{@table.cell_text(entry, field)}"
        }
      }
    </data_table.Table>
    <data_table.Footer table={@table}/>
  </section>
}

// The table's own search would find 27 in every date in 2027, and bury the row of No. 27.
fn narrow_to_number(entries: [Entry], search: Str) -> List<Entry> {
  number = search.to_int() else return entries
  if not entries.any(it => it.number == number) { return entries }
  entries.filter(it => it.number == number or it.name.contains(search))
}

// It's none for someone who has left the plan.
fn status_of(who: VolunteerId) -> Status? {
  issuing.record.status(who, try issuing.wordings.get(who))
}

fn entry_for(who: VolunteerId) -> Entry {
  status = status_of(who)
  var entry = Entry {
    id: Int(who),
    name: desk.plan.name_of(who),
    number: issuing.numbers.get(who),
    status: status?.label else "Withdrawn",
    holds: none,
    issued: none,
  }

  if issuing.record.copies.get(who) is some(held) {
    entry.holds = held.revision
    entry.issued = held.at
    if status is none { entry.name = held.name() }
  }

  entry
}
