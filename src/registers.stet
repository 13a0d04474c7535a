// What a step means. Each register holds a value of a graph.

import ../instruction { Operand }
import ../truth { a, b, carry }
import ./graph { Graph, Reading, Value, all_ones, all_zeros }
import ./step { Step, activity_flag, carry_flag, register_count }
import ./tiling { margin }

pub type Values = [Value; register_count]

pub type Registers {
  pub readonly values: Values,
  // Each value is made of these two, which are only right for the active cells and the inactive
  // ones. Steps build on them, so the gate that joins them is only computed if something else reads
  // it.
  if_active: Values,
  if_inactive: Values,
}

pub fn Registers.new(values: Values) -> Registers {
  Registers { values, if_active: values, if_inactive: values }
}

// Every cell is active, and has zeros in its memory and carry.
pub fn Registers.cleared() -> Registers {
  var values = [all_zeros; register_count]
  values[activity_flag] = all_ones
  Registers(values)
}

// Gives a register a value in every cell, active or not.
pub fn Registers.set(edit self, register: Int, value: Value) {
  @values[register] = value
  if register == activity_flag {
    (@if_active, @if_inactive) = (@values, @values)
  } else {
    (@if_active[register], @if_inactive[register]) = (value, value)
  }
}

// Whether a step would follow more links than a tile's margin has room for.
pub fn Registers.outreaches(self, gates: Graph, step: Step) -> Bool {
  [step.formula.a, step.formula.b].any(operand => {
    gates.reach(@values[operand.bit].node)[Int(operand.link)] >= margin
  })
}

// Adds a step's gates to the graph, and returns the cells that respond to it. A value never
// changes, so no cell can see what another wrote in the same step.
pub fn Registers.apply(edit self, edit gates: Graph, step: Step) -> Value {
  readings = [
    @reading(step, step.formula.a),
    @reading(step, step.formula.b),
    @own_reading(step, carry_flag),
  ]

  value = gates.combine(step.formula.table, readings)
  match step.effect {
    :store(bit) => @write(edit gates, bit, value)
    :set_carry => @write(edit gates, carry_flag, value)
    :store_and_carry(bit, table) => {
      new_carry = gates.combine(table, readings)
      @write(edit gates, bit, value)
      @write(edit gates, carry_flag, new_carry)
    }
    :activate => @set(activity_flag, value)
    :respond => return gates.combine_own(a & b, [value, @values[activity_flag], all_zeros])
  }

  all_zeros
}

fn Registers.reading(self, step: Step, operand: Operand) -> Reading {
  if operand.link is :own { return @own_reading(step, operand.bit) }
  Reading { value: @values[operand.bit], link: operand.link, border: step.border }
}

// Only `activate` is worked out by the inactive cells too.
fn Registers.own_reading(self, step: Step, register: Int) -> Reading {
  Reading { value: if step.effect is :activate { @values[register] } else { @if_active[register] } }
}

// Gives a register a value in the active cells.
fn Registers.write(edit self, edit gates: Graph, register: Int, value: Value) {
  active = @values[activity_flag]
  @if_active[register] = value
  @values[register] = if active == all_ones {
    value
  } else {
    gates.combine_own((a & b) | (~a & carry), [active, value, @if_inactive[register]])
  }
}
