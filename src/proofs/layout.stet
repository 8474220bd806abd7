part of layout

// With no place between words to end a row, and no run to break, each phrase that fits is over
// before the row starts, or else is whole on it, and is followed by a chord that isn't.
proof fn phrases_are_over(cells: [Cell], start: Int, limit: Int, page_width: Int) {
  require is_full(cells, start, limit, page_width), limit < cells.size
  require not is_inside_phrase(cells, start, page_width), not crowds_out_word(cells, start, limit)
  require every at in start + 1..limit + 1 { not may_start_row(cells, at, page_width) }
  claim every phrase: Phrase {
    if phrase.fits(cells, page_width) and phrase.start < limit {
      phrase.end <= start or (phrase.end <= limit and cells[limit].chord is not none)
    }
  } by {
    if phrase.fits(cells, page_width) and phrase.start < limit {
      phrase_is_over(cells, phrase, start, limit, page_width)
      if start < phrase.end {
        only_a_chord_is_left(cells, phrase, start, limit, page_width)
      }
    }
  }
}

// No phrase that fits passes the row's edge.
proof fn phrase_is_over(cells: [Cell], phrase: Phrase, start: Int, limit: Int, page_width: Int) {
  require is_full(cells, start, limit, page_width), not is_inside_phrase(cells, start, page_width)
  require every at in start + 1..limit + 1 { not may_start_row(cells, at, page_width) }
  require not crowds_out_word(cells, start, limit)
  require phrase.fits(cells, page_width), phrase.start < limit
  claim phrase.end <= limit

  // One that did would begin on this row, with a word that can't start the next, since it's inside
  // another phrase.
  prove every other: Phrase {
    if other.fits(cells, page_width) and other.start < limit < other.end {
      start < other.start
        and start < other.run
        and starts_word(cells, other.run)
        and is_inside_phrase(cells, other.run, page_width)
    }
  }

  prove every other: Phrase {
    if other.fits(cells, page_width) and other.start < phrase.run < other.end {
      other.start < other.first
        and other.first == phrase.run
        and other.end == phrase.end
        and not is_inside_phrase(cells, other.run, page_width)
    }
  }
}

// A letter after the phrase would be in another word, which could have started the next row.
proof fn only_a_chord_is_left(
  cells: [Cell],
  phrase: Phrase,
  start: Int,
  limit: Int,
  page_width: Int,
) {
  require is_full(cells, start, limit, page_width), limit < cells.size
  require every at in start + 1..limit + 1 { not may_start_row(cells, at, page_width) }
  require phrase.is_in(cells), start < phrase.end <= limit
  claim cells[limit].chord is not none

  if phrase.gap < limit
      and cells[phrase.gap + 1..].find_where(cell => not cell.is_blank()) is some(blanks) {
    next = phrase.gap + 1 + blanks
    prove not is_inside_phrase(cells, next, page_width)
  }
}
