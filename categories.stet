// Counts the usable records that have each category, and pools the rare ones.

pub const other = "(other)"

// For each categorical field, the number of records with each of its categories.
pub type Tally = Map<Text, Map<Text, Int>>

// The tally is of the records' own categories, before any pooling.
pub data Categories { tally: Tally, min_count: Size }

pub fn Categories.is_rare(self, field: Str, category: Str) -> Bool {
  @tally.get(field) is some(seen) and seen.get(category) is some(count) and count < @min_count
}

// Returns a field's rare categories, in sorted order.
pub fn Categories.rare(self, field: Str) -> List<Text> {
  claim every category: Text { result.has(category) == @is_rare(field, category) }

  seen = @tally.get(field) else return []
  seen.keys().filter(category => @is_rare(field, category)).sorted()
}

// Returns the category that this one stands for. One that was never seen stands for itself.
pub fn Categories.pooled_name(self, field: Str, category: Str) -> Str {
  claim result == category or (result == other and @is_rare(field, category))

  // No known category is left without a column, and no unseen one is given a column.
  claim @has_after_pooling(field, result) == @knows(field, category)

  if @is_rare(field, category) { other } else { category }
}

// Returns the number of records with each category that a field has after pooling.
pub fn Categories.counts(self, field: Str) -> Map<Text, Int> {
  claim every name: Text { result.has(name) == @has_after_pooling(field, name) }

  seen = @tally.get(field) else return Map()
  var counts = Map<Text, Int>()
  for category, count in seen {
    invariant every name: Text {
      counts.has(name)
        == ((seen.has(name) and not _rest.has(name) and not @is_rare(field, name))
          or (name == other and any done: Text { @is_rare(field, done) and not _rest.has(done) }))
    }

    counts.get_or_insert(@pooled_name(field, category), 0) += count
  }

  counts
}

pub spec fn was_seen(tally: Tally, field: Str, category: Str) -> Bool {
  tally.get(field) is some(counts) and counts.has(category)
}

pub spec fn count_in(tally: Tally, field: Str, category: Str) -> Int {
  if tally.get(field) is some(counts) and counts.get(category) is some(count) { count } else { 0 }
}

pub spec fn is_positive(tally: Tally) -> Bool {
  every field: Text, category: Text {
    if was_seen(tally, field, category) { count_in(tally, field, category) > 0 }
  }
}

pub spec fn Categories.has_after_pooling(self, field: Str, name: Str) -> Bool {
  (was_seen(@tally, field, name) and not @is_rare(field, name))
    or (name == other and @has_rare(field))
}

// Whether the records had this category, or pooling made it.
pub spec fn Categories.knows(self, field: Str, category: Str) -> Bool {
  was_seen(@tally, field, category) or (category == other and @has_rare(field))
}

pub spec fn Categories.has_rare(self, field: Str) -> Bool {
  any category: Text { @is_rare(field, category) }
}
