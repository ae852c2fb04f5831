import ./fete { ann, ben, cat, dev, small_plan }
import ./plan { Plan, Volunteer }

data Event { plan: Plan = small_plan(), record: Register = Register() }

fn Event.numbers(self) -> Numbers {
  assign(@record, @plan.names_as_added().sorted_by(it => it.1).map(it => it.0))
}

fn Event.slips(self) -> Map<VolunteerId, List<Line>> {
  put_on(wording.write_all(@plan), @numbers())
}

fn Event.issue(edit self, who: VolunteerId) {
  lines = copy @slips().get(who) else return
  @record.issue(who, lines, Moment.epoch())
}

fn Event.numbers_of(self, people: [VolunteerId]) -> List<Int> { people.map(who => @numbers()[who]) }

test "numbers go in order of name, and then of who was added first" {
  var event = Event {}
  event.plan.set_volunteer(ann, Volunteer { name: "Cat" })
  abe = event.plan.add_volunteer(Volunteer { name: "Abe" })
  expect event.numbers_of([abe, ben, ann, cat, dev]) == [1, 2, 3, 4, 5]
  event.plan.remove_volunteer(ann)
  expect event.numbers_of([abe, ben, ann, cat, dev]) == [1, 2, 3, 4, 5]
}

test "the others go round a number that's been issued" {
  var event = Event {}
  event.issue(ben)
  abe = event.plan.add_volunteer(Volunteer { name: "Abe" })
  expect event.numbers_of([abe, ben, ann, cat, dev]) == [1, 2, 3, 4, 5]
}

test "if a damaged record has a number twice, the second slip is replaced" {
  var event = Event {}
  for who in [ann, ben, cat, dev] { event.issue(who) }
  event.record.issue(cat, [line_for(1)] + wording.write_all(event.plan)[cat], Moment.epoch())
  expect event.numbers_of([ann, ben, cat, dev]) == [1, 2, 3, 4]
  expect event.record.stack(event.slips()) == [cat]
}

type Name = abe | ben | zoe
type Nth = Int where 0 <= it <= 5

type Step =
  | add(Name)
  | rename(Nth, Name)
  | drop_out(Nth)
  | bring_back(Nth)
  | issue(Nth)
  | undo_all
  | take_back_all

// A slow model: a coordinator with a book of raffle tickets, who notes each one that she hands out.
data Book { names: Map<VolunteerId, Text>, handed_out: Numbers = Map() }

fn Book.numbers(self) -> Numbers {
  var numbers = copy @handed_out
  for (_, id) in @names.map((who, name) => (name, Int(who))).sorted() {
    if @handed_out.has(VolunteerId(id)) { continue }
    var ticket = 1
    while numbers.values().has(ticket) { ticket += 1 }
    numbers[VolunteerId(id)] = ticket
  }

  numbers
}

test "after any run of edits and issues, the numbers are those of a book of tickets" (
  steps: [Step; 40],
) {
  first_names = Map.of(small_plan().names_as_added(), it => it)
  var event = Event {}, book = Book { names: first_names }
  for step in steps {
    before = event.numbers()
    people = book.names.keys()
    match step {
      :add(name) => book.names[event.plan.add_volunteer(Volunteer { name: name.name })] = name.name
      :rename(n, name) => {
        who = people[n % people.size]
        event.plan.set_volunteer(who, Volunteer { name: name.name })
        if event.plan.volunteers.has(who) { book.names[who] = name.name }
      }
      :drop_out(n) => event.plan.remove_volunteer(people[n % people.size])
      :bring_back(n) => event.plan.bring_back(people[n % people.size])
      :issue(n) => {
        who = people[n % people.size]
        event.issue(who)
        if event.plan.volunteers.has(who) { book.handed_out[who] = before[who] }
      }
      :undo_all => {
        event.plan.restore(small_plan())
        book.names = first_names
      }
      :take_back_all => {
        event.record = Register()
        book.handed_out = Map()
      }
    }

    after = event.numbers()
    expect after == book.numbers() and Set.of(after.values()).size == after.size
    expect after == before or step is not :drop_out(_) | :bring_back(_) | :issue(_)
    for who, lines in event.slips() { expect lines[0].text == "{after[who]}" }
  }
}
