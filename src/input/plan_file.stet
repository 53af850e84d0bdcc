// Reads the plan's file, and puts each line of its manifests in one of the ship's holds.
import json { Json }
import ../plan { Density, Plan, Step }
import ../ship { Block, Hold, Name, total_mass }
import ../units { Mass, max_mass }
import ./reading { Invalid, decode, step_at }
import ./step_errors { describe_in_step }

data WrittenPlan { name: Name, water_density: Density = 1.025, steps: WrittenSteps }
type WrittenSteps = List<WrittenStep> where it.size > 0, "needs one or more"
data WrittenStep { name: Name, manifest: Map<Text, Mass> }

WrittenPlan is Json

pub fn parse_plan(source: [u8], holds: [Hold]) -> Plan {
  written = decode<WrittenPlan>(:plan, source, e => describe_in_step(e, source) else "{e}")
  lay_out(written, holds)
}

fn lay_out(written: WrittenPlan, holds: [Hold]) -> Plan {
  // No step is dropped or moved, and each has its own manifest's cargo.
  claim if succeeds {
    result.steps.size == written.steps.size and every i, step in result.steps {
      step.name == written.steps[i].name and is_stowed(step.cargo, written.steps[i].manifest, holds)
    }
  }

  var steps = List<Step>()
  for index, step in written.steps {
    cargo = stow(step.manifest, holds) catch e {
      fail Invalid { file: :plan, message: "{step_at(index)}: {e.message}" }
    }

    steps.push(Step { name: step.name, cargo })
  }

  Plan { name: written.name, water_density: written.water_density, steps }
}

// Puts each line of a manifest in its hold.
fn stow(manifest: Map<Text, Mass>, holds: [Hold]) -> List<Block> {
  claim if succeeds { is_stowed(result, manifest, holds) }

  var cargo = List<Block>()
  for name, tonnes in manifest {
    hold = holds.first_where(hold => hold.name == name)
      else fail Invalid { file: :plan, message: "the ship has no hold named '{name}'" }
    cargo.push(Block { name: hold.name, from: hold.from, to: hold.to, tonnes })
  }

  if total_mass(cargo) > max_mass {
    fail Invalid { file: :plan, message: "the cargo must weigh at most 10,000,000 t" }
  }

  cargo
}

// Each line of the manifest has one block, with its weight and its hold's ends, and there's no
// other.
spec fn is_stowed(cargo: [Block], manifest: Map<Text, Mass>, holds: [Hold]) -> Bool {
  cargo.sum(block => block.tonnes) == manifest.values().sum()
    and cargo.size == manifest.size
    and manifest.all((name, _) => cargo.any(block => block.name == name))
    and every block in cargo {
      manifest.get(block.name) == block.tonnes
        and holds.has(Hold { name: block.name, from: block.from, to: block.to })
    }
}
