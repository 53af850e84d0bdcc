// The plan: what's aboard after each step of loading.
import ./ship { Block, Name }
import ./units { Tonnes }

// In tonnes per cubic metre. The upper bound catches a figure that's given in kilograms.
pub type Density = F64 where 0 < it <= 2, "must be above 0 and at most 2 tonnes per cubic metre"

pub data Plan { name: Name, water_density: Density, steps: List<Step> }

// `cargo` has a block for each line of the step's manifest, named for its hold.
pub data Step { name: Name, cargo: List<Block> }

// Step 1 stands in for the one before it, so that it changes nothing.
pub fn Plan.step_before(self, index: Size) -> read Step { @steps[max(index - 1, 0)] }

pub fn Step.tonnes_in(self, hold: Str) -> Tonnes {
  @cargo.sum(block => if block.name == hold { block.tonnes } else { 0 })
}
