test prefix_xor {
  0                     => 0
  0b0100_0010           => 0b0011_1110
  0b0011_0011           => 0b0001_0001
  1                     => 0xffff_ffff_ffff_ffff
  0x8000_0000_0000_0000 => 0x8000_0000_0000_0000
}

test escaping {
  0                     => 0
  0b0000_0111           => 0b0000_0101
  0b0000_1110           => 0b0000_1010
  0b0110_1111           => 0b0010_0101
  0xffff_ffff_ffff_ffff => 0x5555_5555_5555_5555
  0xffff_ffff_ffff_fffe => 0xaaaa_aaaa_aaaa_aaaa
}
