// The only way in which a patch changes a file.

pub data Insertion { at: Size, text: Text }

// Every byte of `before` is still in `after`, in the same order.
pub spec fn only_adds(before: [u8], after: [u8]) -> Bool {
  kept = before.last() else return true
  last = after.last() else return false
  only_adds(before, after[..after.size - 1])
    or (kept == last and only_adds(before[..before.size - 1], after[..after.size - 1]))
}

// Those at the same position go in the order that they're given.
pub fn insert_all(original: Str, insertions: [Insertion]) -> Text {
  claim only_adds(original.bytes, result.bytes)

  var text = "", copied = 0
  for insertion in insertions.sorted_by(each => each.at) {
    // The text so far has all that's been copied.
    invariant 0 <= copied <= original.size and only_adds(original.bytes[..copied], text.bytes)

    kept = original[copied..insertion.at]
    proof both_grow(original.bytes[..copied], text.bytes, kept.bytes)
    text.add(kept)
    proof one_grows(original.bytes[..insertion.at], text.bytes, insertion.text.bytes)
    text.add(insertion.text)
    copied = insertion.at
  }

  proof both_grow(original.bytes[..copied], text.bytes, original.bytes[copied..])
  text + original[copied..]
}

proof fn both_grow(before: [u8], after: [u8], more: [u8]) {
  require only_adds(before, after)
  claim only_adds(before + more, after + more)

  if more.size > 0 { both_grow(before, after, more[..more.size - 1]) }
}

proof fn one_grows(before: [u8], after: [u8], more: [u8]) {
  require only_adds(before, after)
  claim only_adds(before, after + more)

  if more.size > 0 { one_grows(before, after, more[..more.size - 1]) }
}

pub proof fn adds_nothing(text: [u8]) { claim only_adds(text, text) }

pub proof fn adds_twice(first: [u8], second: [u8], third: [u8]) {
  require only_adds(first, second), only_adds(second, third)
  claim only_adds(first, third)

  if first.size == 0 or second.size == 0 or third.size == 0 { return }
  shorter = third[..third.size - 1]
  if only_adds(second, shorter) {
    adds_twice(first, second, shorter)
  } else if only_adds(first, second[..second.size - 1]) {
    adds_twice(first, second[..second.size - 1], shorter)
  } else {
    adds_twice(first[..first.size - 1], second[..second.size - 1], shorter)
  }
}
