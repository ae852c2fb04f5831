// The number on each slip. It's one of the slip's lines, so the record of what was issued is also
// the record of which numbers are taken.
import ./plan { VolunteerId }
import ./register { Register }
import ./wording { Line }

pub type Numbers = Map<VolunteerId, Int>

// An issued slip keeps its number, and the others get the lowest that are left, in the order of
// `by_name`. That has the dropouts too, or one would change the number of everyone after them.
pub fn assign(record: Register, by_name: [VolunteerId]) -> Numbers {
  var numbers = Numbers(), taken = Set<Int>()
  for who, issued in record.copies {
    // Only a damaged record has a number twice.
    if number_on(issued.lines) is some(number) and not taken.has(number) {
      numbers[who] = number
      taken.add(number)
    }
  }

  var next = 1
  for who in by_name {
    if numbers.has(who) { continue }
    while taken.has(next) { next += 1 }
    numbers[who] = next
    taken.add(next)
  }

  numbers
}

// Puts each slip's number at its top.
pub fn put_on(
  wordings: Map<VolunteerId, List<Line>>,
  numbers: Numbers,
) -> Map<VolunteerId, List<Line>> {
  Map.of(wordings.keys(), who => (who, [line_for(numbers[who])] + wordings[who]))
}

fn line_for(number: Int) -> Line { Line { kind: :number, label: "No.", text: "{number}" } }

// It's none for a slip that was issued before there were numbers.
fn number_on(lines: [Line]) -> Int? {
  line = try lines.first()
  if line.kind == :number { line.text.to_int() } else { none }
}
