// The plan's file: what's aboard after each step of loading.
import json { Json }
import ./ship { Block, Hold, Invalid, Name, total_mass }
import ./units { Mass, Tonnes, max_mass }

// In tonnes per cubic metre. The upper bound catches a figure that's given in kilograms.
pub type Density = F64 where 0 < it <= 2, "must be above 0 and at most 2 tonnes per cubic metre"

pub data Plan { name: Name, water_density: Density, steps: List<Step> }

// `cargo` has a block for each line of the step's manifest, named for its hold.
pub data Step { name: Name, cargo: List<Block> }

// Step 1 stands in for the one before it, so that it changes nothing.
pub fn Plan.step_before(self, index: Size) -> read Step { @steps[max(index - 1, 0)] }

pub fn Step.tonnes_in(self, hold: Str) -> Tonnes {
  @cargo.sum(block => if block.name == hold { block.tonnes } else { 0 })
}

data WrittenPlan { name: Name, water_density: Density = 1.025, steps: WrittenSteps }
type WrittenSteps = List<WrittenStep> where it.size > 0, "needs one or more"
data WrittenStep { name: Name, manifest: Map<Text, Mass> }

WrittenPlan is Json

pub fn parse_plan(source: [u8], holds: [Hold]) -> Plan {
  lay_out(ship.decode<WrittenPlan>(source, e => describe_in_step(e, source) else "{e}"), holds)
}

// Says where an error is as the report would, since the reader's own "steps[1].manifest.*" counts
// from 0 and hides the hold. Returns none if it isn't in a step.
fn describe_in_step(error: json.Error, source: [u8]) -> Text? {
  // The logged path holds no name from the file, so none can pass for a step. But for text that
  // isn't Unicode, it's just "*".
  path = if error.logged_path().starts_with("*") { error.path[..] } else { error.logged_path() }
  (index, some(rest)) = (try path.strip_prefix("steps[")).cut(']') else return none
  within = if rest.strip_prefix(".manifest.*") is some(line) {
    ", hold '{try name_before(source, try error.offset)}'{line}"
  } else {
    rest.replace(".", ", ")
  }

  "step {(try index.to_int()) + 1}{within}: {error.reason}"
}

// Returns the name of the member whose value starts at `offset`. An error's own path would cut a
// long one short, and leave its escapes in.
fn name_before(source: [u8], offset: Size) -> Text? {
  written = (try source.first_items(offset).trim_end().strip_suffix(":")).trim_end()
  for start in reverse 1..written.size - 1 {
    if written[start] == '"' and written[start - 1] != '\\' {
      return json.unquote(try written[start..].utf8())
    }
  }

  none
}

fn lay_out(written: WrittenPlan, holds: [Hold]) -> Plan {
  // No step is dropped or moved, and each has its own manifest's cargo.
  claim if succeeds {
    result.steps.size == written.steps.size and every i, step in result.steps {
      step.name == written.steps[i].name and is_stowed(step.cargo, written.steps[i].manifest, holds)
    }
  }

  var steps = List<Step>()
  for index, step in written.steps {
    cargo = stow(step.manifest, holds) catch e {
      fail Invalid { message: "step {index + 1}: {e.message}" }
    }

    steps.push(Step { name: step.name, cargo })
  }

  Plan { name: written.name, water_density: written.water_density, steps }
}

// Puts each line of a manifest in its hold.
fn stow(manifest: Map<Text, Mass>, holds: [Hold]) -> List<Block> {
  claim if succeeds { is_stowed(result, manifest, holds) }

  var cargo = List<Block>()
  for name, tonnes in manifest {
    hold = holds.first_where(hold => hold.name == name)
      else fail Invalid { message: "the ship has no hold named '{name}'" }
    cargo.push(Block { name: hold.name, from: hold.from, to: hold.to, tonnes })
  }

  if total_mass(cargo) > max_mass {
    fail Invalid { message: "the cargo must weigh at most 10,000,000 t" }
  }

  cargo
}

// Each line of the manifest has one block, with its weight and its hold's ends, and there's no
// other.
spec fn is_stowed(cargo: [Block], manifest: Map<Text, Mass>, holds: [Hold]) -> Bool {
  cargo.sum(block => block.tonnes) == manifest.values().sum()
    and cargo.size == manifest.size
    and manifest.all((name, _) => cargo.any(block => block.name == name))
    and every block in cargo {
      manifest.get(block.name) == block.tonnes
        and holds.has(Hold { name: block.name, from: block.from, to: block.to })
    }
}
