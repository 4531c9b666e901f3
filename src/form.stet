// What the caller chooses: the kind of plant, and each season's weather.

// Up to a kilometre, which is more than any plant needs and keeps the arithmetic in range.
pub type Millimetres = Int where 1 <= it <= 1_000_000
pub type Percent = Int where 0 <= it <= 100
pub type Lean = Int where -100 <= it <= 100
pub type Degrees = F64 where 0.0 <= it <= 360.0

// An angle above level, in degrees.
pub type Slope = F64 where 0.0 <= it <= 90.0

// An amount of growth. One unit makes a millimetre of shoot.
pub type Units = Int where 0 <= it <= 1_000_000_000

// In units of growth.
pub type FruitSize = Int where it >= 1

// The habits of one kind of plant. The defaults make something like an apple tree.
pub data Form {
  // The angle between a side shoot and the branch that it grows from.
  branch_angle: Degrees = 55.0,
  // How far round the stem each bud is from the one before. 180 makes a flat fan, but only with no
  // `wobble`.
  bud_turn: Degrees = 137.5,
  // The usual length of a branch, which runs from one bud to the next.
  bud_spacing: Millimetres = 100,
  // How strongly a leading shoot dominates. At 0 it's the equal of a side shoot, and at 100 an
  // upright one takes everything.
  dominance: Percent = 30,
  // How far sap can travel from the ground, along the wood. This sets the plant's mature size.
  reach: Millimetres = 5000,
  // A dormant bud wakes when its share of a season's growth is more than this.
  wake_threshold: Units = 120,
  // The most that one bud can grow in a season.
  longest_shoot: Millimetres = 600,
  // How strongly shoots curve upward. Below 0 they weep.
  climb: Lean = 15,
  // How far chance turns each branch from its course. At 0, the seeds make no difference.
  wobble: Percent = 45,
  // A tip dies if it gets less than this much of the open sky's light.
  least_light: Percent = 40,
  // The age at which dormant buds die, for a plant that won't regrow from old wood, as a pine
  // won't. A seedling keeps its bud for as long as it waits for its first shoot.
  bud_life: Size? = none,
  // A plant with no fruiting habit never blossoms.
  fruiting: Fruiting? = none,
}

// Which wood blossoms, and how large its fruit grows.
pub data Fruiting {
  // The ages at which wood blossoms, including both of these.
  youngest: Size = 2,
  oldest: Size = 8,
  // A branch needs this much of the open sky's light to blossom.
  least_light: Percent = 40,
  // Wood that rises more steeply than this, to the nearest degree, doesn't blossom.
  steepest: Slope = 45.0,
  // How much growth a full-sized fruit takes.
  fruit_size: FruitSize = 200,
}

pub data Season {
  // The random number that bends this season's shoots.
  seed: u64,
  // 100 is a full growing season, and at 0 the leaves gather nothing.
  sunlight: Percent = 100,
  // The most growth that the roots can supply. The leaves top the tree's store up to this, and no
  // further. Less makes a young tree sparser, but a grown one may end up with more branches.
  sap: Units = 300_000,
}
