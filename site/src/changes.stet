// Compares a slip's wording with the copy that it replaces.
import diff
import ./wording { Line }

pub type Mark = same | added | struck
pub data Marked { line: Line, mark: Mark }

// Gives the new lines, with those that they replace struck out among them.
pub fn compare(before: [Line], after: [Line]) -> List<Marked> {
  claim without(result, :struck) == after and without(result, :added) == before

  // A replacement always shows why it was printed, and an unchanged slip has no flags.
  claim result.all(it => it.mark == :same) == (before == after)

  (struck, added) = fewest_to_flag(before, after)
  var marked = List<Marked>(), i = 0, j = 0
  while i < before.size or j < after.size {
    invariant 0 <= i <= before.size and 0 <= j <= after.size
    invariant without(marked, :struck) == after[..j] and without(marked, :added) == before[..i]
    invariant before != after or (i == j and marked.all(it => it.mark == :same))

    is_flagged = struck.has(i) or added.has(j)
    if not is_flagged and i < before.size and j < after.size and before[i] == after[j] {
      marked.push(Marked { line: after[j], mark: :same })
      (i, j) = (i + 1, j + 1)
    } else if j == after.size or (i < before.size and struck.has(i)) {
      marked.push(Marked { line: before[i], mark: :struck })
      i += 1
    } else {
      marked.push(Marked { line: after[j], mark: :added })
      j += 1
    }
  }

  marked
}

pub spec fn without(marked: [Marked], mark: Mark) -> [Line] {
  marked.filter(it => it.mark != mark).map(it => it.line)
}

// Proposes the positions of the lines to strike and to add. `compare` flags any others that differ.
fn fewest_to_flag(before: [Line], after: [Line]) -> (Set<Int>, Set<Int>) {
  claim before != after or (result.0.is_empty() and result.1.is_empty())

  var struck = Set<Int>(), added = Set<Int>()
  if before == after { return (struck, added) }
  for change in diff.items(before, after) {
    match change {
      :same(_, _) => {}
      :removed(i) => struck.add(i)
      :added(j) => added.add(j)
    }
  }

  (struck, added)
}
