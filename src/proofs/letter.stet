// A lemma for the claim that a row shows each of its marks.
part of letter

proof fn join_has_each_part(parts: [[u8]], separator: [u8], part: [u8]) {
  decreases parts.size
  require parts.has(part)

  claim parts.join(separator).contains(part)

  joined = parts.join(separator)
  if parts[parts.size - 1] == part {
    prove appears_at(joined, part, joined.size - part.size)
  } else {
    earlier = parts[..parts.size - 1]
    join_has_each_part(earlier, separator, part)
  }
}
