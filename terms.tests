import ./linfit { categorical, interaction, numeric }

test "an interaction is named for its fields, in order" {
  size_by_region = interaction(numeric("size"), categorical("region"))
  expect numeric("size").name() == "size"
  expect interaction(size_by_region, categorical("style")).name() == "size:region:style"
}
