// Lemmas that lead from searching the index to the markup's rules.

part of promptbook

// A search passes over just the markers that a reader would have met by then.
proof fn Index.counts_markers(self, at: Int, marker: Marker) {
  spec earlier = offsets_before(@book, at, marker)

  require 0 <= at <= @book_size

  claim count_before(@offsets(marker), at) == earlier.size
  claim @offsets(marker)[..earlier.size] == earlier

  // The markers before `at` come first in the index, and so are those that a search passes.
  markup.offsets_split(@book, at, @book_size, marker)
}
