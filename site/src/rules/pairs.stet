// Compares the plants two at a time, to find those that the gel can't tell apart.
import ./presence { Call, Row, Table }

pub type Agreement = both_present | both_absent | differ | unknown

pub table agreement(a: Call, b: Call) -> Agreement {
  :missing(_) | _           => :unknown
  _           | :missing(_) => :unknown
  :present    | :present    => :both_present
  :absent     | :absent     => :both_absent
  _           | _           => :differ
}

pub table Verdict | label: Str {
  identical       | "Identical"
  match_with_gaps | "Match with gaps"
  too_little_data | "Too little data"
  different       | "Different"
}

// `first` and `second` are positions among the table's rows, and `agreements` has one for each
// group.
pub data Pair { first: Size, second: Size, agreements: List<Agreement> }

pub fn Pair.of(table: Table, first: Size, second: Size) -> Pair {
  require first < table.rows.size and second < table.rows.size

  (a, b) = (table.rows[first].calls, table.rows[second].calls)
  Pair { first, second, agreements: List.filled_by(a.size, i => agreement(a[i], b[i])) }
}

pub fn Pair.count(self, kind: Agreement) -> Int { @agreements.count(it => it == kind) }

// How many groups have data for both plants.
pub fn Pair.compared(self) -> Int { @agreements.size - @count(:unknown) }

// Plants that agree only because little is known about them aren't evidence of a duplicate.
pub fn Pair.verdict(self) -> Verdict {
  claim (result == :different) == @agreements.has(:differ)
  claim if result == :identical {
    not @agreements.has(:unknown) and @agreements.has(:both_present)
  }

  if @agreements.has(:differ) { return :different }
  if not @agreements.has(:both_present) or @compared() * 2 < @agreements.size {
    return :too_little_data
  }

  if @agreements.has(:unknown) { :match_with_gaps } else { :identical }
}

spec fn are_told_apart(a: Row, b: Row) -> Bool {
  any i in 0..min(a.calls.size, b.calls.size) {
    (a.calls[i] == :present and b.calls[i] == :absent)
      or (a.calls[i] == :absent and b.calls[i] == :present)
  }
}

spec fn is_settled(table: Table, listed: [Pair], first: Int, second: Int) -> Bool {
  are_told_apart(table.rows[first], table.rows[second])
    or listed.any(pair => pair.first == first and pair.second == second)
}

// The pairs that can't be told apart, with the best evidence first.
pub fn indistinguishable(table: Table) -> List<Pair> {
  // A pair is listed just when there's no group where one is present and the other absent.
  claim every pair in result {
    pair.first < pair.second < table.rows.size
      and not are_told_apart(table.rows[pair.first], table.rows[pair.second])
  }

  claim every first in 0..table.rows.size {
    every second in first + 1..table.rows.size { is_settled(table, result, first, second) }
  }

  var found = List<Pair>()
  for first in 0..table.rows.size {
    invariant every a in 0..first {
      every b in a + 1..table.rows.size { is_settled(table, found, a, b) }
    }

    for second in first + 1..table.rows.size {
      pair = Pair.of(table, first, second)
      if pair.verdict() != :different { found.push(pair) }
    }
  }

  found.sort_by(pair => (Int(pair.verdict()), -pair.compared()))
  found
}
