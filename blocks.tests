fn starting_with(text: Str) -> List<u8> { copy text.pad_end(block_size).bytes }
fn ending_with(text: Str) -> List<u8> { copy text.pad_start(block_size).bytes }

// These blocks aren't part of a book, which only proofs need.
fn Carry.mark_alone(edit self, block: [u8]) -> Marks { @mark(block, proof_only([]), proof_only(0)) }

// Returns the cues of the second of two blocks that meet between the given texts.
fn cues_after(before: Str, after: Str) -> u64 {
  var carry = Carry.new()
  _ = carry.mark_alone(ending_with(before))
  carry.mark_alone(starting_with(after)).cues
}

test "each marker has its own mask" {
  var carry = Carry.new()
  expect carry.mark_alone(starting_with("#@*\"\"\n"))
    == Marks { scenes: 1, speakers: 2, cues: 4, quotes: 8 | 16, line_breaks: 32 }
}

test "dialogue hides all but line breaks" {
  var carry = Carry.new()
  expect carry.mark_alone(starting_with("\"#@*\n\""))
    == Marks { scenes: 0, speakers: 0, cues: 0, quotes: 1 | 32, line_breaks: 16 }
}

test "a backslash hides all but line breaks" {
  var carry = Carry.new()
  expect carry.mark_alone(starting_with("\\\n" + `\#\@\*\"`))
    == Marks { scenes: 0, speakers: 0, cues: 0, quotes: 0, line_breaks: 2 }
}

test cues_after {
  "", `*`      => 0b1
  `\`, `**`    => 0b10
  `\\`, `*`    => 0b1
  `\`, `\*`    => 0b10
  `\`, `\\*`   => 0
  `"`, `*"*`   => 0b100
  `""`, `*`    => 0b1
  `"\`, `"*"*` => 0b1000
}
