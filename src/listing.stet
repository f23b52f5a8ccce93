// Prints a plan as pseudocode.

import ./bytecode { Tap }
import ./loop_code { Array, Expression, Statement }
import ./plan { Plan }

pub fn listing(plan: Plan) -> Text {
  (allocations, releases) = (plan.allocations(), plan.releases())
  var lines = List<Text>()
  for index, code in plan.loops {
    for buffer in allocations[index] {
      lines.push("allocate b{buffer}, {plan.buffers[buffer].bytes.with_commas()} bytes")
    }

    lines.push("for y, x in {code.shape}")
    for statement in code.body { lines.push("  {statement_text(statement)}") }
    for buffer in releases[index] { lines.push("free b{buffer}") }
  }

  for index, output in plan.outputs { lines.push("out{index} is b{output.buffer}, {output.shape}") }
  lines.join("\n")
}

fn statement_text(statement: Statement) -> Text {
  match statement {
    :set(register, expression) => "r{register} = {expression_text(expression)}"
    :store(buffer, register) => "b{buffer}[y, x] = r{register}"
    :total(buffer, total, :whole_image, register) =>
      "b{buffer}[0, 0] = {total.name} of r{register} over y, x"
    :total(buffer, total, :each_row, register) =>
      "b{buffer}[y, 0] = {total.name} of r{register} over x"
  }
}

fn expression_text(expression: Expression) -> Text {
  match expression {
    :load(array) => {
      row = if array.shape.rows == 1 { "0" } else { "y" }
      column = if array.shape.columns == 1 { "0" } else { "x" }
      pixel_text(array, row, column)
    }
    :crop(array, window) => neighbor_text(array, window.top, window.left)
    :filter(array, taps) => taps.map(tap => tap_text(array, tap)).join(" + ")
    :unary(operator, a) => "{operator.name}(r{a})"
    :binary(operator, a, b) => "{operator.name}(r{a}, r{b})"
    :select(mask, a, b) => "select(r{mask}, r{a}, r{b})"
  }
}

fn tap_text(array: Array, tap: Tap) -> Text {
  "{number_text(tap.weight)} * {neighbor_text(array, tap.down, tap.right)}"
}

fn neighbor_text(array: Array, down: Int, right: Int) -> Text {
  pixel_text(array, offset_text("y", down), offset_text("x", right))
}

fn offset_text(axis: Str, offset: Int) -> Text {
  if offset == 0 { axis } else if offset > 0 { "{axis}+{offset}" } else { "{axis}{offset}" }
}

fn pixel_text(array: Array, row: Str, column: Str) -> Text {
  match array.place {
    :input(index) => "in{index}[{row}, {column}]"
    :buffer(index) => "b{index}[{row}, {column}]"
    :constant(number) => number_text(number)
  }
}

// Stet prints both zeros as 0, but they can give different results.
fn number_text(number: F32) -> Text {
  if number.bits() == F32(-0.0).bits() { "-0" } else { "{number}" }
}
