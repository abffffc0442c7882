// How rare each band is. Missing data never counts as lacking a band.
import ./presence { Table }

pub type Percent = Int where 0 <= it <= 100

// For each group, the share of plants that have its band, out of those with data for it.
pub fn shares(table: Table) -> List<Percent?> {
  claim never panics
  claim result.size == table.groups.list.size
  claim every group, share in result { is_share_of(share, table, group) }

  List.filled_by(table.groups.list.size, group => share_of(table, group))
}

// It's the nearest whole percent, or the higher one on a tie, and none if no plant has data.
spec fn is_share_of(share: Percent?, table: Table, group: Size) -> Bool {
  having = table.rows.count(row => row.calls[group] == :present)
  known = having + table.rows.count(row => row.calls[group] == :absent)
  match share {
    some(percent) => (2 * percent - 1) * known <= 200 * having < (2 * percent + 1) * known
    none => known == 0
  }
}

fn share_of(table: Table, group: Size) -> Percent? {
  require group < table.groups.list.size
  claim is_share_of(result, table, group)

  having = table.rows.count(row => row.calls[group] == :present)
  known = having + table.rows.count(row => row.calls[group] == :absent)
  if known == 0 { return none }
  (100 * having + known / 2) / known
}
