// Facts about a revision's lists that its proofs need.
part of revision

// All of one poet's lines go to the same list.
proof fn splits_by_poet(lines: [Payment], missed: Set<Text>, poet: Text) {
  spec own = lines.filter(line => line.poet == poet)
  spec topped_up = lines.filter(line => not missed.has(line.poet)).filter(line => line.poet == poet)
  spec compensated = lines.filter(line => missed.has(line.poet)).filter(line => line.poet == poet)
  claim if missed.has(poet) { topped_up.size == 0 and identical(compensated, own) }
  claim if not missed.has(poet) { compensated.size == 0 and identical(topped_up, own) }

  if lines.size > 0 { splits_by_poet(lines[..lines.size - 1], missed, poet) }
}
