// One tree, and the den that it may hold.

pub type Height = Int where 1 <= it <= 32  // In metres.

// A tree grows by `spurt` each year until it's `young_until` tall, and then by a metre a year until
// it's `full_height`. From then on it's old, and `frailty` adds to its risk of windfall.
pub table Species | symbol: Char | spurt: Height | young_until: Height | full_height: Height
    | frailty: u8 {
  spruce | '^' | 2 | 20 | 32 | 2
  aspen  | 'Y' | 3 | 17 | 24 | 4
  willow | '*' | 2 | 10 | 15 | 7
}

// A shorter tree is a sapling, from which no other tree is in reach.
pub const grown_height = 10

pub data Tree { species: Species, height: Height, den: Den? = none }

pub type DenKind = hollow | box
pub data Den { kind: DenKind, family: Family? = none }

pub const max_barren_years = 4  // A family dies out after this many years in a row with no litter.
pub type BarrenYears = Int where 0 <= it < max_barren_years

// Families are numbered in the order that they came to the wood.
pub data Family { number: Size, is_stranded: Bool = false, barren_years: BarrenYears = 0 }

const family_names: List<Text> = [
  "Pip", "Moss", "Juno", "Fern", "Tuuli", "Clover", "Sisu", "Wren", "Nutmeg", "Lumi", "Bramble",
  "Momo", "Sorrel", "Aino", "Thistle", "Dusk", "Poppy", "Usva", "Teasel", "Ember",
]

pub fn Family.name(self) -> Text {
  name = family_names[@number % family_names.size]
  generation = @number / family_names.size + 1
  if generation == 1 { name } else { "{name} {generation}" }
}

pub fn Tree.is_grown(self) -> Bool { @height >= grown_height }

pub fn Tree.is_old(self) -> Bool { @height >= @species.full_height }

pub fn Tree.grow(edit self) {
  if @height < @species.young_until {
    @height += @species.spurt
  } else if not @is_old() {
    @height += 1
  }
}

pub fn Tree.bears_food(self) -> Bool { @species == :willow and @is_grown() }

pub fn Tree.family(self) -> Family? { (try @den).family }

// Woodpeckers only dig into large aspens.
pub fn Tree.can_have_hollow(self) -> Bool { @species == :aspen and @height >= 20 }

pub fn Tree.can_hold_box(self) -> Bool { @species != :willow and @is_grown() }
