// Counts the usable records that have each category.

// For each categorical field, the number of records with each of its categories.
pub type Tally = Map<Text, Map<Text, Int>>

pub spec fn was_seen(tally: Tally, field: Str, category: Str) -> Bool {
  tally.get(field) is some(counts) and counts.has(category)
}

pub data Categories { tally: Tally }

// Returns the number of records with each of a field's categories.
pub fn Categories.counts(self, field: Str) -> Map<Text, Int> {
  claim every category: Text { result.has(category) == was_seen(@tally, field, category) }

  @tally.get(field) else Map()
}
