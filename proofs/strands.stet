part of strands

proof fn lengths_are_laid_out(lengths: [u32], strands: Strands) {
  require strands.size() == laying_out.offset(lengths, lengths.size)
  require every i in 0..strands.size() {
    strands.starts.is_marked(i) == (i == 0 or laying_out.has_start_at(lengths, 0, lengths.size, i))
  }

  claim every k in 0..lengths.size {
    every i in lengths[..k].sum()..lengths[..k + 1].sum() {
      strands.start_of(i) == lengths[..k].sum()
    }
  } by {
    laying_out.offsets_grow(lengths, 0, k)
  }
}

// The claims of `Strands.compact`, for the first `count` survivors.
proof fn survivors_keep_their_strands(
  strands: Strands,
  chosen: Marks,
  trimmed: Strands,
  count: Int,
) {
  spec survivors = chosen.indexes()

  require chosen.size == strands.size(), 0 <= count <= trimmed.size() == survivors.size
  require every j in 1..trimmed.size() {
    trimmed.starts.is_marked(j)
      == any i in 0..chosen.size { strands.starts.is_marked(i) and chosen.count_before(i) == j }
  }

  decreases count

  claim every j in 1..count {
    trimmed.starts.is_marked(j)
      == (strands.start_of(survivors[j]) != strands.start_of(survivors[j - 1]))
  }

  claim every j in 0..count {
    strands.start_of(survivors[trimmed.start_of(j)]) == strands.start_of(survivors[j])
  }

  if count > 0 {
    survivors_keep_their_strands(strands, chosen, trimmed, count - 1)
  }

  if count > 1 {
    last = count - 1
    prove every i in 0..chosen.size {
      (chosen.count_before(i) == last) == (survivors[last - 1] < i <= survivors[last])
    } by {
      chosen.counts_between_indexes(last, i)
    }

    chosen.counts_between_indexes(last, 0)
  }
}
