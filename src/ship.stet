// The ship, just as its file gives it: its shape, its empty weight, its holds and its limits.
import json { Json }
import ./units { Mass, Metres, Position, TonneMetres, Tonnes }

pub type Name = Text where not it.is_blank(), "can't be blank"

// A weight that lies evenly along a stretch of the hull.
pub data Block { name: Name, from: Position, to: Position, tonnes: Mass }
  where from < to, "'from' must be less than 'to'"

// Holds may overlap, as a ballast tank does with the hold above it.
pub data Hold { name: Name, from: Position, to: Position }
  where from < to, "'from' must be less than 'to'"

type Draught = Metres where 0 <= it <= 2000, "must be from 0 to 2,000 m"
type Area = F64 where 0 <= it <= 1_000_000, "must be from 0 to 1,000,000 square metres"

pub type Draughts = List<Draught>
  where it.size >= 2 and it[0] == 0 and every i in 1..it.size { it[i - 1] < it[i] },
    "must start at 0 and rise"

type Areas = List<Area>
  where it.size >= 2 and it[0] == 0 and every i in 1..it.size { it[i - 1] <= it[i] },
    "must start at 0 and never fall"

// A cross section, with the area that's under water at each of the ship's `draughts`.
pub data Section { x: Position, areas: Areas }

type Sections = List<Section>
  where it.size >= 2 and every i in 1..it.size { it[i - 1].x < it[i].x },
    "needs two or more, in order of rising x"

pub type ShearLimit = Tonnes where it > 0, "must be above 0"
pub type BendingLimit = TonneMetres where it > 0, "must be above 0"

// The most that the hull may bear at one place. The shear limit holds in both directions.
pub data Limit { x: Position, shear: ShearLimit, hogging: BendingLimit, sagging: BendingLimit }

pub type Limits = List<Limit>
  where it.size >= 2 and every i in 1..it.size { it[i - 1].x < it[i].x },
    "needs two or more, in order of rising x"

pub data Ship {
  name: Name,
  draughts: Draughts,
  sections: Sections,
  lightship: List<Block>,
  holds: List<Hold>,
  limits: Limits,
}

pub Ship is Json

pub fn Ship.stern(self) -> Position { @sections[0].x }
pub fn Ship.bow(self) -> Position { @sections[@sections.size - 1].x }
pub fn Ship.length(self) -> Metres { @bow() - @stern() }
pub fn Ship.deepest_draught(self) -> Metres { @draughts[@draughts.size - 1] }

pub fn total_mass(blocks: [Block]) -> Tonnes { blocks.sum(block => block.tonnes) }
