// The ships and the example files that several modules' tests share.
import ./input/ship_file { parse_ship }
import ./ship { Ship }
import ./units { Metres, Position, TonneMetres, Tonnes }

// A box 100 m long, 20 m wide and 10 m deep, whose answers can be worked out by hand.
pub const barge_json: Str = embed "../examples/barge.json"
pub const barge_plan_json: Str = embed "../examples/barge-plan.json"

pub fn barge() -> Ship { parse_ship(barge_json) }

// The same barge, measured from another origin.
pub fn barge_from(stern: Position) -> Ship {
  base = barge()
  Ship {
    ..base,
    sections: base.sections.map(section => ship.Section { ..section, x: stern + section.x }),
    lightship: base.lightship.map(block => ship.Block {
      ..block,
      from: stern + block.from,
      to: stern + block.to,
    }),
    holds: base.holds.map(hold => ship.Hold {
      ..hold,
      from: stern + hold.from,
      to: stern + hold.to,
    }),
    limits: base.limits.map(limit => ship.Limit { ..limit, x: stern + limit.x }),
  }
}

// These put the origin at the bow, amidships, as far off as it may be, and at an odd distance.
// Each is exact as a float, so that a point on half a tenth of a pixel always rounds the same way.
pub const other_sterns: List<Position> = [-100, -50, -2000, 1900, 12.375]

// The same barge, with its ends drawn to a point over `entry`, and one hold between them.
pub fn pointed_barge(entry: Metres) -> Ship {
  box = barge().sections[0]
  Ship {
    ..barge(),
    sections: [
      ship.Section { x: 0, areas: [0, 0] },
      ship.Section { ..box, x: entry },
      ship.Section { ..box, x: 100 - entry },
      ship.Section { x: 100, areas: [0, 0] },
    ],
    holds: [ship.Hold { name: "Hold", from: entry, to: 100 - entry }],
  }
}

// The same barge, with eleven holds of 9 m.
pub fn barge_with_bays() -> Ship {
  Ship {
    ..barge(),
    holds: List.filled_by(11, i => ship.Hold {
      name: "Bay {i + 1}",
      from: Metres.units(9000 * i),
      to: Metres.units(9000 * (i + 1)),
    }),
  }
}

// A made-up bulk carrier of 180 m, with a shaped hull and ballast tanks under its holds.
pub const bulker_json: Str = embed "../examples/bulker.json"
pub const bulker_plan_json: Str = embed "../examples/bulker-plan.json"

pub fn bulker() -> Ship { parse_ship(bulker_json) }

// A model of the bulker, whose lengths are `per_mille` thousandths of the real ones. With its cargo
// scaled too, it has the same shares of its limits.
pub fn scaled_bulker(per_mille: Int) -> Ship {
  var model = bulker()
  scale = F64(per_mille) / 1000
  model.draughts = model.draughts.map(draught => scaled_length(draught, per_mille))
  model.sections = model.sections.map(section => ship.Section {
    x: scaled_length(section.x, per_mille),
    areas: section.areas.map(area => area * scale * scale),
  })

  model.lightship = model.lightship.map(block => scaled_block(block, per_mille))
  model.holds = model.holds.map(hold => ship.Hold {
    ..hold,
    from: scaled_length(hold.from, per_mille),
    to: scaled_length(hold.to, per_mille),
  })

  model.limits = model.limits.map(row => ship.Limit {
    x: scaled_length(row.x, per_mille),
    shear: scaled_mass(row.shear, per_mille),
    hogging: scaled_moment(row.hogging, per_mille),
    sagging: scaled_moment(row.sagging, per_mille),
  })

  model
}

pub fn scaled_block(block: ship.Block, per_mille: Int) -> ship.Block {
  ship.Block {
    name: block.name,
    from: scaled_length(block.from, per_mille),
    to: scaled_length(block.to, per_mille),
    tonnes: scaled_mass(block.tonnes, per_mille),
  }
}

fn scaled_length(metres: Metres, per_mille: Int) -> Metres {
  Metres.units(metres.units * per_mille / 1000)
}

fn scaled_moment(moment: TonneMetres, per_mille: Int) -> TonneMetres {
  TonneMetres.units(Int(i128(moment.units) * per_mille.pow(4) / 1_000_000_000_000))
}

fn scaled_mass(tonnes: Tonnes, per_mille: Int) -> Tonnes {
  Tonnes.units((tonnes.units * per_mille.pow(3) + 500_000_000) / 1_000_000_000)
}
