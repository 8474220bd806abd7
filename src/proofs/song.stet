part of song

proof fn words_stay_last(lyric: [u8], changes: [Change], words: [u8]) {
  require are_in_order(changes, lyric.size)
  claim as_typed(lyric + words, changes) == as_typed(lyric, changes) + words
}

proof fn replace_step(text: [u8], ending: [u8]) {
  require text.size > 0, ending.size > 0
  claim text.replace(ending, "\n")
    == if text.starts_with(ending) {
      ['\n'] + text[ending.size..].replace(ending, "\n")
    } else {
      [text[0]] + text[1..].replace(ending, "\n")
    }
}

proof fn replace_skips(text: [u8], end: Int, ending: [u8]) {
  require ending.size > 0, 0 <= end <= text.size
  require every at in 0..end { not text[at..].starts_with(ending) }
  decreases end
  claim text.replace(ending, "\n") == text[..end] + text[end..].replace(ending, "\n")

  if end > 0 { replace_skips(text, end - 1, ending) }
}

spec fn lf_for(ending: [u8], head: [u8]) -> [u8] {
  if head == ending { ['\n'] } else { head }
}

// A head that's the ending, or in which none begins, is replaced apart from the tail.
proof fn replace_splits(head: [u8], tail: [u8], ending: [u8]) {
  require ending.size > 0
  require head == ending or every at in 0..head.size { not (head + tail)[at..].starts_with(ending) }
  claim (head + tail).replace(ending, "\n") == lf_for(ending, head) + tail.replace(ending, "\n")

  // So the new tail can't complete an ending that the head begins.
  claim if tail.replace(ending, "\n") is [first, second, ..] and first != '\n' and second != '\n' {
    tail.size >= 2 and tail[0] == first and tail[1] == second
  }

  if head == ending {
    // The head is replaced in one step, where any other is skipped.
    replace_step(head + tail, ending)
  } else {
    replace_skips(head + tail, head.size, ending)
  }
}

// Follows the text's first ending, or else its first byte, through each of the four replacements.
proof fn replacing_ends_lines(text: [u8]) {
  decreases text.size
  claim ended_by_lf(text)
    == text
      .replace("\r\n", "\n")
      .replace("\r", "\n")
      .replace("\u{2028}", "\n")
      .replace("\u{2029}", "\n")

  if text.size > 0 {
    head = text[..max(ending_size(text), 1)]
    tail = text[head.size..]
    replacing_ends_lines(tail)
    prove text == head + tail
    replace_splits(head, tail, "\r\n")

    second_head = lf_for("\r\n", head)
    second_tail = tail.replace("\r\n", "\n")
    replace_splits(second_head, second_tail, "\r")

    third_head = lf_for("\r", second_head)
    third_tail = second_tail.replace("\r", "\n")
    replace_splits(third_head, third_tail, "\u{2028}")
    replace_splits(lf_for("\u{2028}", third_head), third_tail.replace("\u{2028}", "\n"), "\u{2029}")
  }
}
