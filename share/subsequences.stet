// What it means to keep some of a text's letters in their order. This is only for proofs.

// Whether `part` is what's left of `whole` when any number of its letters are crossed off.
pub spec fn is_subsequence(part: [u8], whole: [u8]) -> Bool {
  if part.is_empty() { return true }
  if whole.is_empty() { return false }
  rest = whole[..whole.size - 1]
  is_subsequence(part, rest)
    or (part.last() == whole.last() and is_subsequence(part[..part.size - 1], rest))
}

pub proof fn of_run(whole: [u8], start: Int, end: Int) {
  require 0 <= start <= end <= whole.size
  claim is_subsequence(whole[start..end], whole)
  decreases whole.size

  if start < end {
    of_run(whole[..whole.size - 1], start, min(end, whole.size - 1))
  }
}

pub proof fn joined(first: [u8], first_whole: [u8], second: [u8], second_whole: [u8]) {
  require is_subsequence(first, first_whole) and is_subsequence(second, second_whole)
  claim is_subsequence(first + second, first_whole + second_whole)
  decreases second_whole.size

  if second_whole.size > 0 {
    rest = second_whole[..second_whole.size - 1]
    if is_subsequence(second, rest) {
      joined(first, first_whole, second, rest)
    } else {
      joined(first, first_whole, second[..second.size - 1], rest)
    }
  }
}

pub proof fn of_every_other(part: [u8], whole: [u8], start: Int) {
  require start >= 0
  require every i in 0..part.size {
    2 * i + start < whole.size and part[i] == whole[2 * i + start]
  }

  claim is_subsequence(part, whole)
  decreases whole.size

  if part.size > 0 {
    last = part.size - 1
    rest = whole[..whole.size - 1]
    if 2 * last + start < rest.size {
      of_every_other(part, rest, start)
    } else {
      of_every_other(part[..last], rest, start)
    }
  }
}

pub proof fn adds_no_letter(part: [u8], whole: [u8]) {
  require is_subsequence(part, whole)
  claim every letter: u8 { part.count_of(letter) <= whole.count_of(letter) }
  claim every letter in part { whole.has(letter) }
  decreases whole.size

  if part.size > 0 {
    rest = whole[..whole.size - 1]
    if is_subsequence(part, rest) {
      adds_no_letter(part, rest)
    } else {
      adds_no_letter(part[..part.size - 1], rest)
    }
  }
}
