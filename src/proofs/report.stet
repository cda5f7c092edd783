// Why the pieces of a report are all in its text.
part of report

proof fn joined_has_each(parts: [[u8]], separator: [u8]) {
  decreases parts.size

  claim every piece in parts { parts.join(separator).contains(piece) }

  if parts.size > 1 {
    earlier = parts[..parts.size - 1]
    joined_has_each(earlier, separator)
  }
}
