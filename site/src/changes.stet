// Compares a slip's wording with the copy that it replaces.
import ./wording { Line }

pub type Mark = same | added | struck
pub data Marked { line: Line, mark: Mark }

// Gives the new lines, with those that they replace struck out among them.
pub fn compare(before: [Line], after: [Line]) -> List<Marked> {
  claim without(result, :struck) == after and without(result, :added) == before

  // A replacement always shows why it was printed, and an unchanged slip has no flags.
  claim result.all(it => it.mark == :same) == (before == after)

  var marked = List<Marked>(), i = 0, j = 0
  while i < before.size or j < after.size {
    invariant 0 <= i <= before.size and 0 <= j <= after.size
    invariant without(marked, :struck) == after[..j] and without(marked, :added) == before[..i]
    invariant before != after or (i == j and marked.all(it => it.mark == :same))

    if i < before.size and j < after.size and before[i] == after[j] {
      marked.push(Marked { line: after[j], mark: :same })
      (i, j) = (i + 1, j + 1)
    } else if j == after.size or (i < before.size and should_strike(before[i..], after[j..])) {
      marked.push(Marked { line: before[i], mark: :struck })
      i += 1
    } else {
      marked.push(Marked { line: after[j], mark: :added })
      j += 1
    }
  }

  marked
}

pub spec fn without(marked: [Marked], mark: Mark) -> [Line] {
  marked.filter(it => it.mark != mark).map(it => it.line)
}

// Decides which of two different first lines to flag. If each turns up later on the other side,
// one of them was moved, and it's taken to be the one that went further.
fn should_strike(before: [Line], after: [Line]) -> Bool {
  require before.size > 0 and after.size > 0

  moved_down = after.find(before[0]) else return true
  moved_up = before.find(after[0]) else return false
  moved_down >= moved_up
}
