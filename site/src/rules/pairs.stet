// Compares the plants two at a time, to find those that the gel can't tell apart.
import ./presence { Call, Row, Table }

pub type Agreement = both_present | both_absent | differ | unknown

pub table agreement(a: Call, b: Call) -> Agreement {
  :missing(_) | _           => :unknown
  _           | :missing(_) => :unknown
  :present    | :present    => :both_present
  :absent     | :absent     => :both_absent
  _           | _           => :differ
}

pub table Verdict | label: Str {
  identical       | "Identical"
  match_with_gaps | "Match with gaps"
  too_little_data | "Too little data"
  different       | "Different"
}

// `first` and `second` are positions among the table's rows, and `agreements` has one for each
// group. A mark that's cut off, in either plant, may be a difference that no group shows.
pub data Pair { first: Size, second: Size, agreements: List<Agreement>, has_cut_off_mark: Bool }

// Whether a pair says how its own two rows compare in each group. Missing data is never agreement.
spec fn is_drawn_from(pair: Pair, table: Table) -> Bool {
  pair.first < table.rows.size
    and pair.second < table.rows.size
    and pair.has_cut_off_mark
      == (table.rows[pair.first].samples.any(it => it.has_cut_off_mark)
        or table.rows[pair.second].samples.any(it => it.has_cut_off_mark))
    and pair.agreements.size == table.groups.list.size
    and every i, it in pair.agreements {
      describes(it, table.rows[pair.first].calls[i], table.rows[pair.second].calls[i])
    }
}

spec fn describes(agreement: Agreement, a: Call, b: Call) -> Bool {
  match agreement {
    :both_present => a == :present and b == :present
    :both_absent => a == :absent and b == :absent
    :differ => (a == :present and b == :absent) or (a == :absent and b == :present)
    :unknown => a is :missing(_) or b is :missing(_)
  }
}

pub fn Pair.of(table: Table, first: Size, second: Size) -> Pair {
  require first < table.rows.size and second < table.rows.size
  claim result.first == first and result.second == second and is_drawn_from(result, table)

  (a, b) = (table.rows[first], table.rows[second])
  Pair {
    first,
    second,
    agreements: List.filled_by(a.calls.size, i => agreement(a.calls[i], b.calls[i])),
    has_cut_off_mark: a.has_cut_off_mark() or b.has_cut_off_mark(),
  }
}

pub fn Pair.count(self, kind: Agreement) -> Int { @agreements.count(it => it == kind) }

// How many groups have data for both plants.
pub fn Pair.compared(self) -> Int { @agreements.size - @count(:unknown) }

// Plants that agree only because little is known about them aren't evidence of a duplicate.
pub fn Pair.verdict(self) -> Verdict {
  claim (result == :different) == @agreements.has(:differ)
  claim (result == :identical)
    == (@agreements.has(:both_present)
      and not @agreements.has(:unknown)
      and not @agreements.has(:differ)
      and not @has_cut_off_mark)

  // A match takes a shared band, and data for at least half of the groups.
  claim (result == :too_little_data)
    == (not @agreements.has(:differ)
      and (not @agreements.has(:both_present)
        or 2 * @agreements.count_of(:unknown) > @agreements.size))

  if @agreements.has(:differ) { return :different }
  if not @agreements.has(:both_present) or @compared() * 2 < @agreements.size {
    return :too_little_data
  }

  if @agreements.has(:unknown) or @has_cut_off_mark { :match_with_gaps } else { :identical }
}

spec fn are_told_apart(a: Row, b: Row) -> Bool {
  any i in 0..min(a.calls.size, b.calls.size) {
    (a.calls[i] == :present and b.calls[i] == :absent)
      or (a.calls[i] == :absent and b.calls[i] == :present)
  }
}

spec fn is_settled(table: Table, listed: [Pair], first: Int, second: Int) -> Bool {
  are_told_apart(table.rows[first], table.rows[second])
    or listed.any(pair => pair.first == first and pair.second == second)
}

spec fn is_rightly_listed(pair: Pair, table: Table) -> Bool {
  pair.first < pair.second
    and is_drawn_from(pair, table)
    and not are_told_apart(table.rows[pair.first], table.rows[pair.second])
}

// A pair is listed just when there's no group where one is present and the other absent.
pub spec fn are_pairs_of(listed: [Pair], table: Table) -> Bool {
  listed.all(pair => is_rightly_listed(pair, table)) and every first in 0..table.rows.size {
    every second in first + 1..table.rows.size { is_settled(table, listed, first, second) }
  }
}

pub spec fn has_no_repeats(listed: [Pair]) -> Bool {
  every later, b in listed {
    every earlier in 0..later {
      listed[earlier].first != b.first or listed[earlier].second != b.second
    }
  }
}

// The pairs that can't be told apart, with the best evidence first.
pub fn indistinguishable(table: Table) -> List<Pair> {
  claim are_pairs_of(result, table)
  claim has_no_repeats(result)
  claim every i in 1..result.size { Int(result[i - 1].verdict()) <= Int(result[i].verdict()) }

  var found = List<Pair>()
  for first in 0..table.rows.size {
    invariant every a in 0..first {
      every b in a + 1..table.rows.size { is_settled(table, found, a, b) }
    }

    invariant found.all(pair => is_rightly_listed(pair, table))
    invariant has_no_repeats(found) and found.all(pair => pair.first < first)

    for second in first + 1..table.rows.size {
      invariant found.all(pair => is_rightly_listed(pair, table))
      invariant has_no_repeats(found)
        and found.all(pair => pair.first < first or (pair.first == first and pair.second < second))

      pair = Pair.of(table, first, second)
      if pair.verdict() != :different { found.push(pair) }
    }
  }

  found.sort_by(pair => (Int(pair.verdict()), -pair.compared()))
  found
}
