// What a step means. Each register holds a value of a graph.

import ../instruction { Operand }
import ../truth { Table, a, b, carry }
import ./graph { Graph, Reading, Value, all_ones, all_zeros }
import ./logic { look_up }
import ./meaning { Site }
import ./step { Step, activity_flag, carry_flag, register_count }
import ./tiling { margin }

pub type Values = [Value; register_count]

pub type Registers {
  pub readonly values: Values,
  // Each value is made of these two, which are only right for the active cells and the inactive
  // ones. Steps build on them, so the gate that joins them is only computed if something else reads
  // it.
  if_active: Values,
  if_inactive: Values,
}

// Whether each value really is made of its two parts, in one cell.
pub spec fn Registers.add_up_at(self, site: Site) -> Bool {
  opaque

  every register in 0..register_count {
    site.value(@values[register]) == site.value(
      if is_active(@values, site) { @if_active[register] } else { @if_inactive[register] }
    )
  }
}

// The same, in every cell.
pub spec fn Registers.add_up(self, gates: Graph) -> Bool {
  every site: Site {
    if site.is_in(gates) { @add_up_at(site) }
  }
}

spec fn is_active(values: Values, site: Site) -> Bool { site.value(values[activity_flag]) }

// What a cell reads for an operand: its own bit, its neighbor's, or the border beyond an edge.
spec fn operand_at(values: Values, operand: Operand, border: Bool, site: Site) -> Bool {
  if operand.link is :own { return site.value(values[operand.bit]) }
  if site.is_at_edge(operand.link) {
    border
  } else {
    site.neighbor(operand.link).value(values[operand.bit])
  }
}

// A table's entry for a step's operands and a cell's carry.
spec fn entry_at(values: Values, table: Table, step: Step, site: Site) -> Bool {
  look_up(
    table,
    operand_at(values, step.a, step.border, site),
    operand_at(values, step.b, step.border, site),
    site.value(values[carry_flag]),
  )
}

// A cell's register after a step, as README.md's table of instructions has it. It only reads
// `before`, so no cell sees what any cell writes in the same step.
spec fn bit_after(before: Values, step: Step, register: Int, site: Site) -> Bool {
  require 0 <= register < register_count

  value = entry_at(before, step.table, step, site)
  writes = is_active(before, site)
  match step.effect {
    :store(bit) | :store_and_carry(bit, _) if writes and register == bit => value
    :set_carry if writes and register == carry_flag => value
    :store_and_carry(_, table) if writes and register == carry_flag =>
      entry_at(before, table, step, site)
    :activate if register == activity_flag => value
    else => site.value(before[register])
  }
}

pub fn Registers.new(values: Values) -> Registers {
  claim result.values == values
  claim every site: Site { result.add_up_at(site) }

  Registers { values, if_active: values, if_inactive: values }
}

// Every cell is active, and has zeros in its memory and carry.
pub fn Registers.cleared() -> Registers {
  claim every site: Site { result.add_up_at(site) }
  claim every register, value in result.values {
    value == if register == activity_flag { all_ones } else { all_zeros }
  }

  var values = [all_zeros; register_count]
  values[activity_flag] = all_ones
  Registers(values)
}

// Gives a register a value in every cell, active or not.
pub fn Registers.set(edit self, register: Int, value: Value) {
  claim 0 <= register < register_count and @values == (old @values).with_item_at(register, value)
  claim every site: Site {
    if (old self).add_up_at(site) { @add_up_at(site) }
  }

  @values[register] = value
  if register == activity_flag {
    (@if_active, @if_inactive) = (@values, @values)
  } else {
    (@if_active[register], @if_inactive[register]) = (value, value)
  }
}

pub spec fn Registers.leave_room(self, gates: Graph, step: Step) -> Bool {
  gates.has_room(@values[step.a.bit].node, step.a.link)
    and gates.has_room(@values[step.b.bit].node, step.b.link)
}

// Whether a step would follow more links than a tile's margin has room for.
pub fn Registers.outreaches(self, gates: Graph, step: Step) -> Bool {
  claim result or @leave_room(gates, step)

  [step.a, step.b].any(operand => {
    gates.reach(@values[operand.bit].node)[Int(operand.link)] >= margin
  })
}

// Adds a step's gates to the graph, and returns the cells that respond to it. A value never
// changes, so no cell can see what another wrote in the same step.
pub fn Registers.apply(edit self, edit gates: Graph, step: Step) -> Value {
  proved require @add_up(gates), @leave_room(gates, step)
  claim gates.extends(old gates) and @add_up(gates)

  // Every cell does just what the step says, with the bits that all the cells had before it.
  claim every site: Site {
    every register in 0..register_count {
      if site.is_in(gates) {
        site.value(@values[register]) == bit_after(old @values, step, register, site)
      }
    }
  }

  // An inactive cell keeps its memory and its carry.
  claim every site: Site {
    every register in 0..=carry_flag {
      if site.is_in(gates) and not is_active(old @values, site) {
        site.value(@values[register]) == site.value((old @values)[register])
      }
    }
  }

  // A cell responds exactly if it's asked, it's active and the formula is true.
  claim every site: Site {
    if site.is_in(gates) {
      site.value(result)
        == (step.effect is :respond
          and is_active(old @values, site)
          and entry_at(old @values, step.table, step, site))
    }
  }

  readings = [@reading(step, step.a), @reading(step, step.b), @own_reading(step, carry_flag)]

  value = gates.combine(step.table, readings)
  match step.effect {
    :store(bit) => @write(edit gates, bit, value)
    :set_carry => @write(edit gates, carry_flag, value)
    :store_and_carry(bit, table) => {
      // A sum and its carry are kept next to each other, so that they can be computed together.
      is_written = @update_in_place(edit gates, bit, value)
      new_carry = gates.combine(table, readings)
      if not is_written { @write(edit gates, bit, value) }
      @write(edit gates, carry_flag, new_carry)
    }
    :activate => @set(activity_flag, value)
    :respond => return @where_active(edit gates, value)
  }

  all_zeros
}

fn Registers.reading(self, step: Step, operand: Operand) -> Reading {
  claim result.link == operand.link
    and (operand.link is :own or result.value == @values[operand.bit])
  claim every site: Site {
    if @add_up_at(site) and (step.effect is :activate or is_active(@values, site)) {
      site.reading(result) == operand_at(@values, operand, step.border, site)
    }
  }

  if operand.link is :own { return @own_reading(step, operand.bit) }
  Reading { value: @values[operand.bit], link: operand.link, border: step.border }
}

// Only `activate` is worked out by the inactive cells too.
fn Registers.own_reading(self, step: Step, register: Int) -> Reading {
  claim result.link is :own and 0 <= register < register_count
  claim every site: Site {
    if @add_up_at(site) and (step.effect is :activate or is_active(@values, site)) {
      site.reading(result) == site.value(@values[register])
    }
  }

  Reading { value: if step.effect is :activate { @values[register] } else { @if_active[register] } }
}

fn Registers.where_active(self, edit gates: Graph, value: Value) -> Value {
  claim gates.extends(old gates)
  claim every site: Site {
    if site.is_in(gates) {
      site.value(result) == (site.value(value) and is_active(@values, site))
    }
  }

  active = @values[activity_flag]
  if active.node != 0 and gates.nodes[value.node] is :gate(gate) {
    first = Value { node: gate.inputs[0].node }
    if gates.absorb(a & carry, value, first, active) is some(single) { return single }
  }

  gates.combine_own(a & b, [value, active, all_zeros])
}

// The value `a` in the cells where `carry` is set, and `b` in the others.
const masked = (a & carry) | (b & ~carry)

// Whether one register has taken a value, if the cell is active, and nothing else has changed.
spec fn Registers.was_written(
  self,
  before: Registers,
  register: Int,
  value: Value,
  site: Site,
) -> Bool {
  @add_up_at(site) and every other in 0..register_count {
    site.value(@values[other]) == site.value(
      if other == register and is_active(before.values, site) {
        value
      } else {
        before.values[other]
      }
    )
  }
}

// Gives a register a value in the active cells.
fn Registers.write(edit self, edit gates: Graph, register: Int, value: Value) {
  proved require 0 <= register < activity_flag
  claim gates.extends(old gates)
  claim every site: Site {
    if site.is_in(gates) and (old self).add_up_at(site) {
      @was_written(old self, register, value, site)
    }
  }

  active = @values[activity_flag]
  if active == all_ones { return @set(register, value) }
  if @update_in_place(edit gates, register, value) { return }
  @if_active[register] = value
  @values[register] = gates.combine_own(masked, [value, @if_inactive[register], active])
}

// The same, if the value is made of the register's old one and one more bit. One gate then does for
// both the active cells and the inactive ones. Returns false for any other value, and for the
// carry, which is usually overwritten before anything reads it in an inactive cell.
fn Registers.update_in_place(edit self, edit gates: Graph, register: Int, value: Value) -> Bool {
  proved require 0 <= register < activity_flag
  claim gates.extends(old gates) and (result or self == old self)
  claim every site: Site {
    if result and site.is_in(gates) and (old self).add_up_at(site) {
      @was_written(old self, register, value, site)
    }
  }

  active = @values[activity_flag]
  if active.node == 0 or register == carry_flag { return false }
  @set(register, gates.absorb(masked, value, @if_inactive[register], active) else return false)
  true
}
