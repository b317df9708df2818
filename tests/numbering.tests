import promptbook { Fault, Index, Problem }
import ./books { index_of, lighthouse, mixed }

fn problems_of(book: [u8]) -> List<(Int, Fault)> {
  index_of(book).numbering_problems(book).map(problem => (problem.cue_at, problem.fault))
}

const in_order =
  "*LX 2 *LX 2A *LX 2aa *LX 2B *LX 2.10 *LX 2.5 *LX 10 *SQ 1 *Blackout *Blackout *7 *7"

test problems_of {
  in_order         => []
  ""               => []
  lighthouse       => []
  mixed            => [(23, :unnumbered)]
  "*A2.5 *A02.50"  => [(6, :repeated(0))]
  "*A0 *A00.0 *a0" => [(4, :repeated(0)), (11, :repeated(0))]
  "*A2b *A2B"      => [(5, :repeated(0))]
  "*A2B *A2a"      => [(5, :out_of_order(0))]
  "*A2.5 *A2.05"   => [(6, :out_of_order(0))]
  "*A2.1 *A2Z"     => [(6, :out_of_order(0))]
  "*A10 *B1 *A9"   => [(9, :out_of_order(0))]
}

test "a department is numbered across scenes, and a repeat isn't also out of order" {
  book = "*LX dusk\n*LX 1\n*LX 30\n# Two\n*LX 4\n*LX 5\n*lx 01.0\n*LX 1\n"
  expect index_of(book).find_cue(book, "LX 1") == 9
  expect problems_of(book)
    == [(0, :unnumbered), (28, :out_of_order(15)), (40, :repeated(9)), (49, :repeated(9))]
}

test "a cue with a problem is still followed, and its problems go with its book" {
  book = "*LX 5 *LX 9 *LX 5 *LX x *LX 3 *LX 4"
  var index = index_of(book)
  expect index.numbering_problems(book) == [
    Problem { cue_at: 12, fault: :repeated(0) },
    Problem { cue_at: 18, fault: :unnumbered },
    Problem { cue_at: 24, fault: :out_of_order(12) },
  ]

  _ = index.scan("*SQ 1")
  expect index.numbering_problems("*SQ 1").is_empty()
  expect index.find_cue("*SQ 1", "LX 5") is none
  expect index.departments("*SQ 1") == ["SQ"]
}

test "numbers compare exactly, however long" {
  nines = "9".repeat(100_000)
  book = "*LX {nines}\n*LX 1{"0".repeat(100_000)}\n*LX 000{nines}\n"
  expect problems_of(book) == [(200_011, :repeated(0))]
  expect problems_of("*A0.{nines}8 *A0.{nines}7") == [(100_006, :out_of_order(0))]
}

test "half a megabyte of one name is all repeats of the first" {
  expect problems_of("*A1 ".repeat(131_072))
    == List.filled_by(131_071, n => (4 * (n + 1), Fault.repeated(0)))
}
