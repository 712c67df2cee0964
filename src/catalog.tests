test "a board that hasn't followed a DROP can't bring its level back" {
  var saved = Catalog {}
  levels: Map<Name, Amount> = Map.of_pairs([("spot", 90)])
  saved.define("spot", :base("metals", 30))
  followed = saved.revision
  expect saved.set_levels(levels, followed) and saved.saved_levels() == levels

  saved.drop("spot")
  saved.define("spot", :base("metals", 30))
  expect not saved.set_levels(levels, followed) and saved.saved_levels().is_empty()
}
