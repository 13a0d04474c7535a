import ./truth { a, b, carry, one }

// These are worked by hand from the layout, since programs that were saved as words depend on it.
test encode {
  :halt                                         => 0x0_00_000_000_0000000
  :store(47, Formula(a & b, north(1), east(16))) => 0x1_88_101_210_000002f
  :set_carry(Formula(~a, south(2)))             => 0x2_55_302_000_0000000
  :store_and_carry(8, Formula(a ^ b ^ carry, own(0), west(3)), b) => 0x3_96_000_403_000cc08
  :activate(Formula(one))                       => 0x4_ff_000_000_0000000
  :jump_if_any(Formula(carry), 5)               => 0x5_f0_000_000_0000005
  :jump_if_none(Formula(a, own(9)), 0xfff_ffff) => 0x6_aa_009_000_fffffff
  :jump(3)                                      => 0x7_00_000_000_0000003
  :set_counter(256)                             => 0x8_00_000_000_0000100
  :repeat(1)                                    => 0x9_00_000_000_0000001
  :set_border(true)                             => 0xa_00_000_000_0000001
}

test "a word that isn't an instruction is refused" {
  expect decode(0xb_00_000_000_0000000) is none  // There's no such opcode,
  expect decode(0x2_aa_500_000_0000000) is none  // link,
  expect decode(0x2_aa_000_030_0000000) is none  // bit to read,
  expect decode(0x1_aa_000_000_0000030) is none  // bit to store in,
  expect decode(0xa_00_000_000_0000002) is none  // or border value.
  expect decode(0x0_00_000_000_0000001) is none  // These have stray bits.
  expect decode(0x3_aa_000_000_0010000) is none
  expect decode(0x7_01_000_000_0000000) is none
}

test "assembled words decode to their instructions" (instructions: List<Instruction>) {
  complete = instructions.map(each => filled_in(each))
  expect assemble(complete).filter_map(word => decode(word)) == complete
}
