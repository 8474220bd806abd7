part of song

proof fn words_stay_last(lyric: [u8], changes: [Change], words: [u8]) {
  require are_in_order(changes, lyric.size)
  claim as_typed(lyric + words, changes) == as_typed(lyric, changes) + words
}
