// Gathers bands of similar size into groups. A group is a range of sizes, and each becomes a column
// of the presence table.
import ./range { Range }
import ./scale { BasePairs }
import ./scoring { Tolerance }

pub fn are_alike(a: BasePairs, b: BasePairs, tolerance: Tolerance) -> Bool {
  claim result == (a * 1000 <= b * (1000 + tolerance) and b * 1000 <= a * (1000 + tolerance))

  max(a, b) * 1000 <= min(a, b) * (1000 + tolerance)
}

pub data Group { low: BasePairs, high: BasePairs } where low <= high

pub fn Group.has(self, size: Int) -> Bool { @low <= size <= @high }

pub fn Group.is_within(self, range: Range) -> Bool { range.has(@low) and range.has(@high) }

// The size that the group is known by. No other group has it.
pub fn Group.size(self) -> BasePairs { (@low + @high) / 2 }

// Whether a band of this size is in the group, or is like a size that is.
pub fn Group.is_near(self, size: BasePairs, tolerance: Tolerance) -> Bool {
  claim result == any member in @low..=@high { are_alike(size, member, tolerance) }

  are_alike(size, size.clamp(@low, @high), tolerance)
}

// The groups go from the largest down, as on the gel. They never overlap.
pub type Groups { pub readonly list: List<Group> }
  claim every later in 0..@list.size {
    every earlier in 0..later { @list[earlier].low > @list[later].high }
  }

// Starts with a group for each size, and keeps joining the two neighbors that make the narrowest
// group. A run of small steps therefore can't chain unlike sizes together.
pub fn Groups.of(sizes: [BasePairs], tolerance: Tolerance) -> Groups {
  claim every size in sizes { result.list.any(group => group.has(size)) }
  claim every group in result.list { are_alike(group.low, group.high, tolerance) }
  claim every group in result.list { sizes.has(group.low) and sizes.has(group.high) }

  // No two groups are left apart that could have been one.
  claim every i in 1..result.list.size {
    not are_alike(result.list[i].low, result.list[i - 1].high, tolerance)
  }

  var groups = Groups { list: [] }
  for size in sizes { groups.include(size) }
  while groups.closest_pair(tolerance) is some(upper) { groups.join(upper) }
  groups
}

// The position of the one group that has this size.
pub fn Groups.find(self, size: Int) -> Size? {
  claim every i, group in @list { group.has(size) == (result == i) }

  @list.find_where(group => group.has(size))
}

fn Groups.include(edit self, size: BasePairs) {
  at = @list.find_where(group => group.low <= size) else @list.size
  if at < @list.size and @list[at].has(size) { return }
  @list.insert(at, Group { low: size, high: size })
}

// The position of the upper of the two groups to join next, or none if no more can be joined.
fn Groups.closest_pair(self, tolerance: Tolerance) -> Size? {
  claim match result {
    some(upper) => upper + 1 < @list.size and @can_join(upper, tolerance)
    none => every lower in 1..@list.size { not @can_join(lower - 1, tolerance) }
  }

  var best: Size? = none, best_ratio = 0.0
  for lower in 1..@list.size {
    ratio = F64(@list[lower - 1].high) / F64(@list[lower].low)
    if @can_join(lower - 1, tolerance) and (best is none or ratio < best_ratio) {
      best = lower - 1
      best_ratio = ratio
    }
  }

  best
}

fn Groups.can_join(self, upper: Size, tolerance: Tolerance) -> Bool {
  are_alike(@list[upper + 1].low, @list[upper].high, tolerance)
}

fn Groups.join(edit self, upper: Size) {
  joined = Group { low: @list[upper + 1].low, high: @list[upper].high }
  _ = @list.remove(upper + 1)
  @list[upper] = joined
}
