// The ship's file: its shape, its empty weight, its holds and its limits.
import json { Json }
import ./units { Mass, Metres, Position, TonneMetres, Tonnes, max_mass }

// Weights are spread in whole kilograms, which are too coarse for a lighter hull.
const min_lightship: Tonnes = 1

pub type Name = Text where not it.is_blank(), "can't be blank"

// A weight that lies evenly along a stretch of the hull.
pub data Block { name: Name, from: Position, to: Position, tonnes: Mass }
  where from < to, "'from' must be less than 'to'"

// Holds may overlap, as a ballast tank does with the hold above it.
pub data Hold { name: Name, from: Position, to: Position }
  where from < to, "'from' must be less than 'to'"

type Draught = Metres where 0 <= it <= 2000, "must be from 0 to 2,000 m"
type Area = F64 where 0 <= it <= 1_000_000, "must be from 0 to 1,000,000 square metres"

pub type Draughts = List<Draught>
  where it.size >= 2 and it[0] == 0 and every i in 1..it.size { it[i - 1] < it[i] },
    "must start at 0 and rise"

type Areas = List<Area>
  where it.size >= 2 and it[0] == 0 and every i in 1..it.size { it[i - 1] <= it[i] },
    "must start at 0 and never fall"

// A cross section, with the area that's under water at each of the ship's `draughts`.
pub data Section { x: Position, areas: Areas }

type Sections = List<Section>
  where it.size >= 2 and every i in 1..it.size { it[i - 1].x < it[i].x },
    "needs two or more, in order of rising x"

pub type ShearLimit = Tonnes where it > 0, "must be above 0"
pub type BendingLimit = TonneMetres where it > 0, "must be above 0"

// The most that the hull may bear at one place. The shear limit holds in both directions.
pub data Limit { x: Position, shear: ShearLimit, hogging: BendingLimit, sagging: BendingLimit }

pub type Limits = List<Limit>
  where it.size >= 2 and every i in 1..it.size { it[i - 1].x < it[i].x },
    "needs two or more, in order of rising x"

pub data Ship {
  name: Name,
  draughts: Draughts,
  sections: Sections,
  lightship: List<Block>,
  holds: List<Hold>,
  limits: Limits,
}

pub Ship is Json

// Says what's wrong with an input file, in words for the person who wrote it.
pub data Invalid { message: Text }

pub fn Ship.stern(self) -> Position { @sections[0].x }
pub fn Ship.bow(self) -> Position { @sections[@sections.size - 1].x }
pub fn Ship.length(self) -> Metres { @bow() - @stern() }
pub fn Ship.deepest_draught(self) -> Metres { @draughts[@draughts.size - 1] }

pub fn total_mass(blocks: [Block]) -> Tonnes { blocks.sum(block => block.tonnes) }

// `describe` words the error if the source is JSON, but isn't a T.
pub fn decode<T: Json + Owned>(source: [u8], describe: fn(json.Error) -> Text) -> T {
  json.decode_strict<T>(source, accepts_non_finite: false) catch e {
    if e.cause is :not_json and e.offset is some(offset) {
      line = source.first_items(offset).count(byte => byte == '\n') + 1
      fail Invalid { message: "line {line}: this isn't valid JSON" }
    }

    fail Invalid { message: describe(e) }
  }
}

pub fn parse_ship(source: [u8]) -> Ship {
  ship = decode<Ship>(source, e => "{e}")
  ship.check_sections()
  ship.check_lightship()
  ship.check_holds()
  ship.check_limits()
  ship
}

fn Ship.check_sections(self) {
  for section in @sections {
    if section.areas.size != @draughts.size {
      fail Invalid {
        message: "the section at {section.x} m needs an area for each of {@draughts.size} draughts",
      }
    }
  }
}

fn Ship.check_lightship(self) {
  for block in @lightship { @check_inside(block.name, block.from, block.to) }
  if not (min_lightship <= total_mass(@lightship) <= max_mass) {
    fail Invalid { message: "the lightship must weigh at least 1 t and at most 10,000,000 t" }
  }
}

fn Ship.check_holds(self) {
  var names = Set<Text>()
  for hold in @holds {
    @check_inside(hold.name, hold.from, hold.to)
    if names.has(hold.name) {
      fail Invalid { message: "two holds are named '{hold.name}'" }
    }

    names.add(hold.name)
  }
}

fn Ship.check_inside(self, name: Str, from: Position, to: Position) {
  if from < @stern() or to > @bow() {
    fail Invalid { message: "'{name}' isn't inside the hull, {@stern()} to {@bow()} m" }
  }
}

// A limit is never guessed for a part of the hull that the table leaves out.
fn Ship.check_limits(self) {
  if @limits[0].x != @stern() or @limits[@limits.size - 1].x != @bow() {
    fail Invalid { message: "the limits must run from end to end, {@stern()} to {@bow()} m" }
  }
}
