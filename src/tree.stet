// One tree, and the den that it may hold.

pub type Height = Int where 1 <= it <= 32  // In metres.

pub table Species | symbol: Char {
  spruce          | '^'
  aspen           | 'Y'
  willow          | '*'
}

pub data Tree { species: Species, height: Height }
