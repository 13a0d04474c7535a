// What a step means. Each register holds a value of a graph.

import ../instruction { Operand }
import ../truth { a, b, carry }
import ./graph { Graph, Reading, Value, all_ones, all_zeros }
import ./step { Step, activity_flag, carry_flag, register_count }
import ./tiling { margin }

pub type Values = [Value; register_count]

pub type Registers {
  pub readonly values: Values,
  // Each value is made of these two, which are only right for the active cells and the inactive
  // ones. Steps build on them, so the gate that joins them is only computed if something else reads
  // it.
  if_active: Values,
  if_inactive: Values,
}

pub fn Registers.new(values: Values) -> Registers {
  Registers { values, if_active: values, if_inactive: values }
}

// Every cell is active, and has zeros in its memory and carry.
pub fn Registers.cleared() -> Registers {
  var values = [all_zeros; register_count]
  values[activity_flag] = all_ones
  Registers(values)
}

// Gives a register a value in every cell, active or not.
pub fn Registers.set(edit self, register: Int, value: Value) {
  @values[register] = value
  if register == activity_flag {
    (@if_active, @if_inactive) = (@values, @values)
  } else {
    (@if_active[register], @if_inactive[register]) = (value, value)
  }
}

// Whether a step would follow more links than a tile's margin has room for.
pub fn Registers.outreaches(self, gates: Graph, step: Step) -> Bool {
  [step.formula.a, step.formula.b].any(operand => {
    gates.reach(@values[operand.bit].node)[Int(operand.link)] >= margin
  })
}

// Adds a step's gates to the graph, and returns the cells that respond to it. A value never
// changes, so no cell can see what another wrote in the same step.
pub fn Registers.apply(edit self, edit gates: Graph, step: Step) -> Value {
  readings = [
    @reading(step, step.formula.a),
    @reading(step, step.formula.b),
    @own_reading(step, carry_flag),
  ]

  value = gates.combine(step.formula.table, readings)
  match step.effect {
    :store(bit) => @write(edit gates, bit, value)
    :set_carry => @write(edit gates, carry_flag, value)
    :store_and_carry(bit, table) => {
      // A sum and its carry are kept next to each other, so that they can be computed together.
      is_written = @update_in_place(edit gates, bit, value)
      new_carry = gates.combine(table, readings)
      if not is_written { @write(edit gates, bit, value) }
      @write(edit gates, carry_flag, new_carry)
    }
    :activate => @set(activity_flag, value)
    :respond => return @where_active(edit gates, value)
  }

  all_zeros
}

fn Registers.reading(self, step: Step, operand: Operand) -> Reading {
  if operand.link is :own { return @own_reading(step, operand.bit) }
  Reading { value: @values[operand.bit], link: operand.link, border: step.border }
}

// Only `activate` is worked out by the inactive cells too.
fn Registers.own_reading(self, step: Step, register: Int) -> Reading {
  Reading { value: if step.effect is :activate { @values[register] } else { @if_active[register] } }
}

fn Registers.where_active(self, edit gates: Graph, value: Value) -> Value {
  active = @values[activity_flag]
  if active.node != 0 and gates.nodes[value.node] is :gate(gate) {
    first = Value { node: gate.inputs[0].node }
    if gates.absorb(a & carry, value, first, active) is some(single) { return single }
  }

  gates.combine_own(a & b, [value, active, all_zeros])
}

// The value `a` in the cells where `carry` is set, and `b` in the others.
const masked = (a & carry) | (b & ~carry)

// Gives a register a value in the active cells.
fn Registers.write(edit self, edit gates: Graph, register: Int, value: Value) {
  active = @values[activity_flag]
  if active == all_ones { return @set(register, value) }
  if @update_in_place(edit gates, register, value) { return }
  @if_active[register] = value
  @values[register] = gates.combine_own(masked, [value, @if_inactive[register], active])
}

// The same, if the value is made of the register's old one and one more bit. One gate then does for
// both the active cells and the inactive ones. Returns false for any other value, and for the
// carry, which is usually overwritten before anything reads it in an inactive cell.
fn Registers.update_in_place(edit self, edit gates: Graph, register: Int, value: Value) -> Bool {
  active = @values[activity_flag]
  if active.node == 0 or register == carry_flag { return false }
  @set(register, gates.absorb(masked, value, @if_inactive[register], active) else return false)
  true
}
