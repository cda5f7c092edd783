// Why the pieces of a report are all in its text.
part of report

proof fn joined_has_each(parts: [[u8]], separator: [u8]) {
  decreases parts.size

  claim every piece in parts { parts.join(separator).contains(piece) }

  if parts.size > 1 {
    earlier = parts[..parts.size - 1]
    joined_has_each(earlier, separator)
    prove every piece in earlier { parts.join(separator).contains(piece) } by {
      still_contains([], earlier.join(separator), separator + parts[parts.size - 1], piece)
    }
  }
}

proof fn still_contains(before: [u8], text: [u8], after: [u8], piece: [u8]) {
  claim if text.contains(piece) { (before + text + after).contains(piece) }
}
