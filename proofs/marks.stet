part of marks

proof fn Marks.counts_match_indexes(self, end: Int) {
  spec found = range_list(0, end).filter(i => @is_marked(i))

  require 0 <= end
  decreases end

  claim found.size == @count_before(end)
  claim every j in 0..found.size {
    0 <= found[j] < end and @is_marked(found[j]) and @count_before(found[j]) == j
  }

  if end > 0 { @counts_match_indexes(end - 1) }
}

// The elements that have j chosen before them are those after chosen number j - 1, up to number j.
internal proof fn Marks.counts_between_indexes(self, j: Int, i: Int) {
  require 0 < j < @indexes().size, 0 <= i
  claim @indexes()[j - 1] < @indexes()[j]
  claim (@count_before(i) == j) == (@indexes()[j - 1] < i <= @indexes()[j])

  @counts_match_indexes(@size)
  unfold @indexes()
  earlier = @indexes()[j - 1]
  later = @indexes()[j]
  if i <= earlier { packed.ones_grow(@words, i, earlier) }

  if i <= later {
    packed.ones_grow(@words, i, later)
  } else {
    packed.ones_grow(@words, later + 1, i)
  }
}

internal proof fn Marks.all_are_marked(self, end: Int) {
  require 0 < end, @count_before(end) == end
  claim end <= @indexes().size <= @size and every j in 0..end { @indexes()[j] == j }

  packed.ones_grow(@words, end, @size)
  @counts_match_indexes(@size)
  unfold @indexes()
  prove every j in 0..end { @indexes()[j] == j } by {
    if @indexes()[j] <= end { packed.ones_grow(@words, @indexes()[j], end) }
  }
}

// Ties the counts in a block's own words to the indexes of the whole.
internal proof fn Marks.indexes_in_block(self, block: Size) {
  spec first = block * blocks.size
  spec before = @count_before(first)
  spec words = @block_words(block)

  require block < blocks.count(@size)

  claim @count_before(first + blocks.size) == before + ones_before(words, blocks.size)
  claim every j in before..@count_before(first + blocks.size) {
    j < @indexes().size
      and 0 <= @indexes()[j] - first < blocks.size
      and bit_at(words, @indexes()[j] - first)
      and ones_before(words, @indexes()[j] - first) == j - before
  } by {
    @index_in_block(block, j)
  }
}

proof fn Marks.index_in_block(self, block: Size, j: Int) {
  spec first = block * blocks.size
  spec words = @block_words(block)

  require block < blocks.count(@size),
    @count_before(first) <= j < @count_before(first + blocks.size)

  claim j < @indexes().size
    and 0 <= @indexes()[j] - first < blocks.size
    and bit_at(words, @indexes()[j] - first)
    and ones_before(words, @indexes()[j] - first) == j - @count_before(first)

  if first + blocks.size <= @size {
    packed.ones_grow(@words, first + blocks.size, @size)
  } else {
    packed.ones_stay(@words, @size, first + blocks.size)
  }

  @counts_match_indexes(@size)
  unfold @indexes()
  i = @indexes()[j]
  if i < first { packed.ones_grow(@words, i, first) }
  if i >= first + blocks.size { packed.ones_grow(@words, first + blocks.size, i) }
  packed.ones_in_slice(@words, words, first, i - first)
}
