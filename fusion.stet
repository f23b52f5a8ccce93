// Fuses whole-image bytecode into shared loops, and plans buffers for what still has to be stored.

pub module

import ./src/baseline
import ./src/buffers
import ./src/bytecode
import ./src/cost
import ./src/fusing { Fused }
import ./src/limits
import ./src/listing as printing
import ./src/loop_code
import ./src/plan as plans
import ./src/runner
import ./src/schedule

// What goes in.

pub type Program = bytecode.Program
pub type Instruction = bytecode.Instruction
pub type BadInstruction = bytecode.BadInstruction
pub type Value = bytecode.Value
pub type Extent = bytecode.Extent
pub type Shape = bytecode.Shape
pub type Unary = bytecode.Unary
pub type Binary = bytecode.Binary
pub type Total = bytecode.Total
pub type Span = bytecode.Span
pub type Tap = bytecode.Tap
pub type Window = bytecode.Window
pub type BadInputs = runner.BadInputs

// What comes out.
pub type Plan = plans.Plan
pub type LimitTooLow = limits.LimitTooLow
pub type Output = plans.Output
pub type Buffer = buffers.Buffer
pub type Cost = cost.Cost
pub type Loop = loop_code.Loop
pub type Statement = loop_code.Statement
pub type Expression = loop_code.Expression
pub type Register = loop_code.Register
pub type Array = loop_code.Array
pub type Place = loop_code.Place

// Leaves out steps whose results it already has, merges the rest into shared loops, runs them in
// another order if that saves memory, and reuses dead buffers. The plan's traffic and peak are
// never higher than the program's.
pub fn fuse(program: Program) -> Plan {
  claim plans.computes(program, result.loops, result.buffers, result.outputs)
  claim baseline.is_cost_of(program, schedule.needed_steps(program), result.before)

  Fused(program).best()
}

// Returns a plan whose peak is at most `limit_bytes`. That's the one from `fuse` if it fits, and
// otherwise one that may drop results and compute them again. Its traffic is never higher than the
// program's. A refusal gives the smallest limit that's accepted for this program.
pub fn fuse_within(program: Program, limit_bytes: Int) -> Plan fails LimitTooLow {
  claim if succeeds {
    result.after.peak_bytes <= limit_bytes
      and plans.computes(program, result.loops, result.buffers, result.outputs)
      and baseline.is_cost_of(program, schedule.needed_steps(program), result.before)
  }

  claim if fuse(program).after.peak_bytes <= limit_bytes {
    succeeds and identical(result, fuse(program))
  }

  limits.fit(program, Fused(program), limit_bytes)
}

// Plans the program as it's written, with a loop and a new buffer for each step.
pub fn unfused(program: Program) -> Plan {
  claim plans.computes(program, result.loops, result.buffers, result.outputs)
  claim baseline.is_cost_of(program, schedule.needed_steps(program), result.before)

  steps = schedule.one_loop_per_step(program)
  before = baseline.measure(program, schedule.needed_steps(program))
  plans.assemble(program, steps, buffers.without_reuse(program, steps), before)
}

// Returns the plan's loops and buffers as pseudocode, for people to read.
pub fn listing(plan: Plan) -> Text { printing.listing(plan) }

// Runs a plan, and returns its outputs. Each input and output is a list of pixels, a row at a time,
// and they're in the order that the program declared them.
pub fn run(plan: Plan, inputs: [List<F32>]) -> List<List<F32>> fails BadInputs {
  runner.run(plan, inputs)
}
