// Every position is in whole pixels of the gel's photograph, from its top left corner.

pub const width = 1200
pub const height = 740

pub type Across = Int where 0 <= it <= width

// Fragments start at the top and run downward, so a smaller one has a greater depth.
pub type Depth = Int where 0 <= it <= height

// Every gel has its wells in the same places. They're numbered from 1, as on the loading sheet.
pub const well_count = 20
pub const well_pitch = 56

// The other four have ladders.
pub const plant_wells = [2, 3, 4, 5, 6, 8, 9, 10, 11, 12, 13, 15, 16, 17, 18, 19]

pub fn well_middle(number: Int) -> Int { 76 + (number - 1) * well_pitch }
