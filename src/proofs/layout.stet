part of layout

// With no place between words to end a row, and no run to break, no phrase that fits passes its
// edge.
proof fn phrase_is_over(cells: [Cell], phrase: Phrase, start: Int, limit: Int, page_width: Int) {
  require is_full(cells, start, limit, page_width), not is_inside_phrase(cells, start, page_width)
  require every at in start + 1..limit + 1 { not may_start_row(cells, at, page_width) }
  require every other: Phrase {
    if other.is_in(cells) and other.run <= start < other.start < limit { other.end <= limit }
  }

  require phrase.fits(cells, page_width), phrase.start < limit
  claim phrase.end <= limit

  prove every other: Phrase {
    if other.fits(cells, page_width) and other.start < limit < other.end {
      start < other.start
        and start < other.run
        and starts_word(cells, other.run)
        and is_inside_phrase(cells, other.run, page_width)
    }
  }

  prove every other: Phrase {
    if other.fits(cells, page_width) and other.start < phrase.run < other.end {
      other.start < other.first
        and other.first == phrase.run
        and other.end == phrase.end
        and not is_inside_phrase(cells, other.run, page_width)
    }
  }
}

// A letter after the phrase would be in another word, which could have started the next row.
proof fn only_a_chord_is_left(
  cells: [Cell],
  phrase: Phrase,
  start: Int,
  limit: Int,
  page_width: Int,
) {
  require is_full(cells, start, limit, page_width), limit < cells.size
  require every at in start + 1..limit + 1 { not may_start_row(cells, at, page_width) }
  require phrase.is_in(cells), start < phrase.end <= limit
  claim cells[limit].chord is not none

  if phrase.gap < limit
      and cells[phrase.gap + 1..].find_where(cell => not cell.is_blank()) is some(blanks) {
    next = phrase.gap + 1 + blanks
    prove not is_inside_phrase(cells, next, page_width)
  }
}
