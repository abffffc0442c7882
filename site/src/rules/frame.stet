// Every position is in whole pixels of the gel's photograph, from its top left corner.

pub const width = 1200
pub const height = 740

pub type Across = Int where 0 <= it <= width

// Fragments start at the top and run downward, so a smaller one has a greater depth.
pub type Depth = Int where 0 <= it <= height
