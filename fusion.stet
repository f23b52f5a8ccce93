// Fuses whole-image bytecode into shared loops, and plans buffers for what still has to be stored.

pub module

import ./src/bytecode

pub type Program = bytecode.Program
pub type Instruction = bytecode.Instruction
pub type BadInstruction = bytecode.BadInstruction
pub type Value = bytecode.Value
pub type Extent = bytecode.Extent
pub type Shape = bytecode.Shape
pub type Unary = bytecode.Unary
pub type Binary = bytecode.Binary
pub type Total = bytecode.Total
pub type Span = bytecode.Span
pub type Tap = bytecode.Tap
pub type Window = bytecode.Window
