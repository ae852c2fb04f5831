// The record of what's on the paper that each volunteer was given.
import json { Json }
import ./changes { Marked }
import ./plan { VolunteerId }
import ./wording { Line }

// `replaced` is the revision before, so that a lost slip can be printed again with the same flags.
pub data Issued { revision: Int, at: Moment, lines: List<Line>, replaced: List<Line>? }

pub fn Issued.name(self) -> Text { @lines.first_where(line => line.kind == :name)?.text else "" }

pub type Register { pub readonly copies: Map<VolunteerId, Issued> = Map() }
pub Register is Json

pub table Status | label: Str {
  changed        | "Needs reissuing"
  unissued       | "Not issued yet"
  current        | "Up to date"
}

// A slip as it would be printed now.
pub data Slip { key who: VolunteerId, status: Status, revision: Int, lines: List<Marked> }

pub fn Register.new() -> Register { Register {} }

pub fn Register.status(self, who: VolunteerId, lines: [Line]) -> Status {
  claim (result == :changed) == (@copies.has(who) and @copies[who].lines != lines)
  claim (result == :unissued) == not @copies.has(who)

  issued = @copies.get(who) else return :unissued
  if issued.lines == lines { :current } else { :changed }
}

// Whose slips have to be printed, given everyone's wording as it is now.
pub fn Register.stack(self, wordings: Map<VolunteerId, List<Line>>) -> List<VolunteerId> {
  claim every who: VolunteerId {
    result.has(who) == (wordings.has(who) and @copies.get(who)?.lines != wordings[who])
  }

  wordings.keys().filter(who => @status(who, wordings[who]) != :current)
}

pub fn Register.slip(self, who: VolunteerId, lines: [Line]) -> Slip {
  // The stamp is the issued copy's only if the words are too, so nobody can mistake the two.
  claim if @copies.get(who) is some(issued) {
    result.revision == if issued.lines == lines { issued.revision } else { issued.revision + 1 }
  } else {
    result.revision == 1
  }

  // It has today's words, and a replacement flags how they differ from the issued copy.
  claim result.status == @status(who, lines) and changes.without(result.lines, :struck) == lines
  claim result.status != :changed or changes.without(result.lines, :added) == @copies[who].lines
  claim result.status != :changed or result.lines.any(it => it.mark != :same)

  // A first issue has no flags, and a reprint is flagged against the copy that it replaced.
  claim result.status != :unissued or result.lines.all(it => it.mark == :same)
  claim result.status != :current or match @copies[who].replaced {
    some(earlier) => changes.without(result.lines, :added) == earlier
    none => result.lines.all(it => it.mark == :same)
  }

  claim result.who == who

  (revision, before): (Int, [Line]) = match @copies.get(who) {
    none => (1, lines)
    some(issued) if issued.lines != lines => (issued.revision + 1, issued.lines)
    some(issued) => (issued.revision, issued.replaced else issued.lines)
  }

  Slip { who, status: @status(who, lines), revision, lines: changes.compare(before, lines) }
}

pub fn Register.issue(edit self, who: VolunteerId, lines: [Line], now: Moment) {
  claim @status(who, lines) == :current

  // What's recorded is the revision that was stamped on the paper.
  claim @copies[who].revision == (old self).slip(who, lines).revision

  // A lost slip is printed again just as it was, flags and all.
  claim @slip(who, lines) == Slip { ..(old self).slip(who, lines), status: :current }

  // Marking a slip twice changes nothing. Otherwise the record has when, and what it replaced.
  claim if old @status(who, lines) == :current {
    identical(self, old self)
  } else {
    @copies[who].at == now and @copies[who].replaced == (old @copies).get(who)?.lines
  }

  claim every other: VolunteerId {
    other == who or @copies.get(other) == (old @copies).get(other)
  }

  if @status(who, lines) == :current { return }
  last = copy @copies.get(who)
  revision = (last?.revision else 0) + 1
  @copies[who] = Issued { revision, at: now, lines, replaced: last?.lines }
}
