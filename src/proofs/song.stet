part of song

proof fn words_stay_last(lyric: [u8], changes: [Change], words: [u8]) {
  require are_in_order(changes, lyric.size)
  claim as_typed(lyric + words, changes) == as_typed(lyric, changes) + words
}

proof fn name_is_after_last_close(text: Str, start: Int, piece: Str) {
  require 0 <= start, start + piece.size < text.size, start == 0 or text[start - 1] == ']'
  require piece == text.bytes[start..start + piece.size]
  claim if closes_chord(text, start + piece.size) {
    piece.cut_last('[') is (_, some(name)) and chord.parse(name) is not none
  }

  unfold closes_chord(text, start + piece.size)
}
