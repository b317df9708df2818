// Random words are almost never empty or full, and those are the ones that carry furthest.
type Mask = empty | full | ends_in_run(u8) | any(u64)

fn word(mask: Mask) -> u64 {
  match mask {
    :empty => 0
    :full => u64.max_value()
    :ends_in_run(length) => u64.max_value() <<% Int(length % 64)
    :any(value) => value
  }
}

fn carry_of(is_escaped: Bool, is_dialogue: Bool) -> Carry {
  Carry { escaped: u64(is_escaped), dialogue: if is_dialogue { u64.max_value() } else { 0 } }
}

fn is_set(row: Row, at: Int) -> Bool { (row[at / 64] >> (at % 64)) & 1 == 1 }

fn expect_plain_escapes(backslashes: Row, starts_escaped: Bool) {
  var carry = carry_of(starts_escaped, false), is_escaped = starts_escaped
  found = escaped(edit carry, backslashes)
  for at in 0..group_size {
    expect is_set(found, at) == is_escaped
    is_escaped = is_set(backslashes, at) and not is_escaped
  }

  expect carry == carry_of(is_escaped, false)
}

test "escapes are those found a byte at a time" (masks: [Mask; lanes], starts_escaped: Bool) {
  expect_plain_escapes(row_of(k => word(masks[k])), starts_escaped)
}

test "an escape is carried through any number of full blocks" {
  length = each(0..=lanes)
  expect_plain_escapes(row_of(k => if k < length { u64.max_value() } else { 0 }), each(false, true))
}

test "dialogue is that found a byte at a time" (masks: [Mask; lanes], starts_inside: Bool) {
  quotes = row_of(k => word(masks[k]))
  var carry = carry_of(false, starts_inside), is_inside = starts_inside
  found = dialogue(edit carry, quotes)
  for at in 0..group_size {
    if is_set(quotes, at) { is_inside = not is_inside }
    expect is_set(found, at) == is_inside
  }

  expect carry == carry_of(false, is_inside)
}
