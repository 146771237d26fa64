// The units that deliveries and forecasts are counted in.

// The most that one shop can be sent in a day. A pack is a kilo, so this is a tonne.
pub const max_packs = 1_000
pub type Packs = Int where 0 <= it <= max_packs

// Chances are in millionths, so that every copy of the server makes exactly the same plan.
pub const certain = 1_000_000
pub type Chance = Int where 0 <= it <= certain

// How a day's trade compares with the usual.
pub type Percent = Int where 1 <= it <= 500
