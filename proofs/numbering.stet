// What a Checker knows, partway through a book.

part of numbering

spec fn Checker.is_inside(self, book: [u8]) -> Bool {
  every _, at in @latest { 0 <= at < book.size }
}

spec fn Checker.has_read(self, book: [u8], end: Int) -> Bool {
  are_numbered(book, @numbered)
    and are_firsts(book, @firsts, end)
    and are_latest(book, @latest, end)
}

spec fn are_numbered(book: [u8], numbered: Set<List<u8>>) -> Bool {
  every department: List<u8> {
    numbered.has(department) == any at in 0..book.size { is_numbered_in(book, at, department) }
  }
}

spec fn has_key(book: [u8], at: Int, key: Key) -> Bool {
  is_numbered_in(book, at, key.department) and label_of(book, at).value() == key.value()
}

spec fn are_firsts(book: [u8], firsts: Map<Key, Int>, end: Int) -> Bool {
  every key: Key {
    (if firsts.get(key) is some(first) { first < end and has_key(book, first, key) })
      and every at in 0..(firsts.get(key) else end) { not has_key(book, at, key) }
  }
}

spec fn are_latest(book: [u8], latest: Map<List<u8>, Int>, end: Int) -> Bool {
  every department: List<u8> {
    if latest.get(department) is some(cue) {
      is_latest(book, cue, department, before: end)
    } else {
      every at in 0..end { not is_numbered_in(book, at, department) }
    }
  }
}
