// A run's reference range. Only a band that's within it has a size.
import ./scale { BasePairs }

pub data Range { smallest: BasePairs, largest: BasePairs }

pub fn Range.has(self, size: BasePairs) -> Bool { @smallest <= size <= @largest }
