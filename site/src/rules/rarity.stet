// How rare each band is. Missing data never counts as lacking a band.
import ./presence { Table }
import ./scale { BasePairs }

pub type Percent = Int where 0 <= it <= 100

// For each group, the share of plants that have its band, out of those with data for it.
pub fn shares(table: Table) -> List<Percent?> {
  claim never panics
  claim result.size == table.groups.list.size
  claim every group, share in result { is_share_of(share, table, group) }

  List.filled_by(table.groups.list.size, group => share_of(table, group))
}

// It's the nearest whole percent, or the higher one on a tie, and none if no plant has data.
spec fn is_share_of(share: Percent?, table: Table, group: Size) -> Bool {
  having = table.rows.count(row => row.calls[group] == :present)
  known = having + table.rows.count(row => row.calls[group] == :absent)
  match share {
    some(percent) => (2 * percent - 1) * known <= 200 * having < (2 * percent + 1) * known
    none => known == 0
  }
}

fn share_of(table: Table, group: Size) -> Percent? {
  require group < table.groups.list.size
  claim is_share_of(result, table, group)

  having = table.rows.count(row => row.calls[group] == :present)
  known = having + table.rows.count(row => row.calls[group] == :absent)
  if known == 0 { return none }
  (100 * having + known / 2) / known
}

// One plant has the band, and there are others, all of which are known to lack it.
spec fn is_unique_to(table: Table, plant: Size, group: Size) -> Bool {
  table.rows.size > 1 and every other, row in table.rows {
    row.calls[group] == if other == plant { :present } else { :absent }
  }
}

// For each row, the sizes of the groups that are unique to its plant, from the largest down.
pub fn unique_sizes(table: Table) -> List<List<BasePairs>> {
  claim never panics
  claim result.size == table.rows.size
  claim every plant, sizes in result {
    every size: BasePairs {
      sizes.has(size) == any i, group in table.groups.list {
        group.size() == size and is_unique_to(table, plant, i)
      }
    }
  }

  claim every sizes in result {
    every later in 0..sizes.size {
      every earlier in 0..later { sizes[earlier] > sizes[later] }
    }
  }

  var found = List.filled(table.rows.size, List<BasePairs>())
  for i, group in table.groups.list {
    if sole_carrier(table, i) is some(plant) { found[plant].push(group.size()) }
  }

  found
}

// The position of the row that a group is unique to.
fn sole_carrier(table: Table, group: Size) -> Size? {
  require group < table.groups.list.size
  claim result is not some(plant) or plant < table.rows.size
  claim every plant in 0..table.rows.size { (result == plant) == is_unique_to(table, plant, group) }

  if table.rows.size < 2 { return none }
  carrier = try table.rows.find_where(row => row.calls[group] == :present)
  for other, row in table.rows {
    if other != carrier and row.calls[group] != :absent { return none }
  }

  carrier
}

// A band that only one plant is known to have. `plant` and `unknown` are positions of rows, and the
// second are those with missing data for it.
pub data Candidate { plant: Size, size: BasePairs, unknown: List<Size> }

spec fn is_candidate(table: Table, plant: Size, group: Size) -> Bool {
  table.rows.any(row => row.calls[group] is :missing(_))
    and every other, row in table.rows { (row.calls[group] == :present) == (other == plant) }
}

spec fn describes(found: Candidate, table: Table, group: Size) -> Bool {
  found.plant < table.rows.size
    and is_candidate(table, found.plant, group)
    and found.size == table.groups.list[group].size()
    and found.unknown.all(other => other < table.rows.size)
    and every other, row in table.rows {
      found.unknown.has(other) == (row.calls[group] is :missing(_))
    }
}

// The bands that only missing data keeps from being unique, by row, and then from the largest down.
pub fn candidates(table: Table) -> List<Candidate> {
  claim never panics
  claim every found in result {
    any group in 0..table.groups.list.size { describes(found, table, group) }
  }

  claim every group in 0..table.groups.list.size {
    every plant in 0..table.rows.size {
      not is_candidate(table, plant, group) or result.any(it => describes(it, table, group))
    }
  }

  var found = List<Candidate>()
  for group in 0..table.groups.list.size {
    if candidate_in(table, group) is some(candidate) { found.push(candidate) }
  }

  found.sorted_by(it => it.plant)
}

fn candidate_in(table: Table, group: Size) -> Candidate? {
  require group < table.groups.list.size
  claim match result {
    some(found) => describes(found, table, group)
    none => every plant in 0..table.rows.size { not is_candidate(table, plant, group) }
  }

  plant = try table.rows.find_where(row => row.calls[group] == :present)
  var unknown = List<Size>()
  for other, row in table.rows {
    invariant unknown.all(at => at < other) and every at in 0..other {
      unknown.has(at) == (table.rows[at].calls[group] is :missing(_))
        and (table.rows[at].calls[group] == :present) == (at == plant)
    }

    if other != plant and row.calls[group] == :present { return none }
    if row.calls[group] is :missing(_) { unknown.push(other) }
  }

  if unknown.is_empty() { return none }
  prove unknown.has(unknown[0]) and table.rows[unknown[0]].calls[group] is :missing(_)
  Candidate { plant, size: table.groups.list[group].size(), unknown }
}

pub fn has_gaps(table: Table) -> Bool {
  table.rows.any(row => row.calls.any(call => call is :missing(_)))
}

// Whether one plant would be alone in having a group's band, were the gaps filled in some way.
spec fn could_be_unique_to(table: Table, plant: Size, group: Size) -> Bool {
  every other, row in table.rows {
    row.calls[group] != if other == plant { :absent } else { :present }
  }
}

// Whether it can be said that no plant has a band of its own.
pub fn rules_out_unique_bands(table: Table) -> Bool {
  // It's never said while missing data leaves that open.
  claim if result and table.rows.size > 1 {
    every plant in 0..table.rows.size {
      every group in 0..table.groups.list.size { not could_be_unique_to(table, plant, group) }
    }
  }

  claim result
    == (table.rows.all(row => row.calls.all(call => call == :present or call == :absent))
      and table.rows.all(row => row.samples.all(sample => not sample.has_cut_off_mark))
      and unique_sizes(table).all(sizes => sizes.is_empty()))

  // A mark that's cut off has no group, so the table has no gap for it.
  if has_gaps(table) or table.rows.any(row => row.has_cut_off_mark()) { return false }
  found = unique_sizes(table)
  prove every plant in 0..table.rows.size {
    every i, group in table.groups.list {
      table.rows.size < 2
        or not could_be_unique_to(table, plant, i)
        or (is_unique_to(table, plant, i) and found[plant].has(group.size()))
    }
  }

  found.all(sizes => sizes.is_empty())
}
