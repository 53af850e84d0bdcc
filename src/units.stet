// Quantities are exact decimals, so that weights add up to the kilogram.
//
// The ranges are far beyond any ship. They're there so that a bending moment fits in its type.

pub type Metres = Decimal(3)
pub type Tonnes = Decimal(3)

// Seven places hold half of a kilogram times a millimetre, so bending is never rounded.
pub type TonneMetres = Decimal(7)

pub const max_mass: Tonnes = 10_000_000

// A distance forward of whichever point the ship's drawings measure from.
pub type Position = Metres where -2000 <= it <= 2000, "must be from -2,000 to 2,000 m"
pub type Mass = Tonnes where 0 <= it <= max_mass, "must be from 0 to 10,000,000 t"
