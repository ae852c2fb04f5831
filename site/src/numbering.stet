// The number on each slip. It's one of the slip's lines, so the record of what was issued is also
// the record of which numbers are taken.
import ./plan { Plan, VolunteerId, differ_only_in_ties, keeps_people_and_duties }
import ./register { Register }
import ./wording { Line }

part proofs/numbering

pub type Numbers = Map<VolunteerId, Int>

// An issued slip keeps its number, and the others get the lowest that are left, in the order of
// `by_name`. That has the dropouts too, or one would change the number of everyone after them.
pub fn assign(record: Register, by_name: [VolunteerId]) -> Numbers {
  claim every who in by_name { result.has(who) }
  claim every who, _ in result { by_name.has(who) or issued_number(record, who) is not none }
  claim are_distinct(result)

  // Nobody is given a number that's on someone else's paper, or loses the one on their own.
  claim follows_paper(record, result)

  // The rest go 1, 2, 3 in order of name, and skip only numbers that are taken.
  claim every i, who in by_name {
    issued_number(record, who) is not none or is_next(record, by_name, result, i)
  }

  var numbers = Numbers(), taken = Set<Int>()
  for who, issued in record.copies {
    invariant are_distinct(numbers) and lists(taken, numbers)
    invariant every other, number in numbers {
      not _rest.has(other) and issued_number(record, other) == number
    }

    invariant every other, _ in record.copies {
      if not _rest.has(other) and issued_number(record, other) is some(number) { taken.has(number) }
    }

    // Only a damaged record has a number twice.
    if number_on(issued.lines) is some(number) and not taken.has(number) {
      numbers[who] = number
      taken.add(number)
    }
  }

  var next = 1
  for at, who in by_name {
    invariant are_distinct(numbers) and lists(taken, numbers) and follows_paper(record, numbers)
    invariant every i in 0..at { numbers.has(by_name[i]) }
    invariant next >= 1 and every lower in 1..next { taken.has(lower) }
    invariant every other, _ in numbers {
      issued_number(record, other) is not none or by_name[..at].has(other)
    }

    invariant every i in 0..at {
      issued_number(record, by_name[i]) is not none or is_next(record, by_name, numbers, i)
    }

    if numbers.has(who) { continue }
    while taken.has(next) {
      invariant next >= 1 and every lower in 1..next { taken.has(lower) }

      next += 1
    }

    numbers[who] = next
    taken.add(next)
  }

  numbers
}

spec fn are_distinct(numbers: Numbers) -> Bool {
  every who, number in numbers {
    every other, theirs in numbers { who == other or number != theirs }
  }
}

spec fn issued_number(record: Register, who: VolunteerId) -> Int? {
  number_on((try record.copies.get(who)).lines)
}

spec fn lists(taken: Set<Int>, numbers: Numbers) -> Bool {
  (every _, number in numbers { taken.has(number) }) and every number in taken {
    any _, it in numbers { it == number }
  }
}

// Every number that's on an issued slip belongs to someone whose issued slip has it.
spec fn follows_paper(record: Register, numbers: Numbers) -> Bool {
  every who, _ in record.copies {
    if issued_number(record, who) is some(number) {
      any holder, theirs in numbers { theirs == number and issued_number(record, holder) == number }
    }
  }
}

// Every lower number is an issued slip's, or that of someone who's earlier by name.
spec fn is_next(record: Register, by_name: [VolunteerId], numbers: Numbers, i: Int) -> Bool {
  0 <= i < by_name.size
    and numbers.get(by_name[i]) is some(number)
    and number >= 1
    and every lower in 1..number {
      any other, theirs in numbers {
        theirs == lower and (issued_number(record, other) is not none or by_name[..i].has(other))
      }
    }
}

// Puts each slip's number at its top.
pub fn put_on(
  wordings: Map<VolunteerId, List<Line>>,
  numbers: Numbers,
) -> Map<VolunteerId, List<Line>> {
  claim every who: VolunteerId { result.has(who) == wordings.has(who) }

  // A slip gains just its own number, which is the one that the record reads once it's issued.
  claim every who, lines in result {
    lines == [line_for(numbers[who])] + wordings[who] and number_on(lines) == numbers[who]
  }

  var numbered = Map<VolunteerId, List<Line>>()
  for who, lines in wordings {
    invariant every id: VolunteerId { numbered.has(id) == (wordings.has(id) and not _rest.has(id)) }
    invariant every id, done in numbered {
      done == [line_for(numbers[id])] + wordings[id] and number_on(done) == numbers[id]
    }

    numbered[who] = [line_for(numbers[who])] + lines
  }

  numbered
}

fn line_for(number: Int) -> Line { Line { kind: :number, label: "No.", text: "{number}" } }

// It's none for a slip that was issued before there were numbers.
fn number_on(lines: [Line]) -> Int? {
  line = try lines.first()
  if line.kind == :number { line.text.to_int() } else { none }
}
