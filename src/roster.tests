test "people with the same labels have the same clearance" {
  grants: Grants = Map.of_pairs([("ann", ["price", "names"]), ("bob", ["names", "price", "names"])])
  roster = Roster(grants, LabelNames())
  expect roster.clearances.get("ann") == [Label(0), Label(1)]
  expect roster.clearances.get("bob") == [Label(0), Label(1)]
}

test "a new label never takes the place of one that has left the file" {
  first = Roster(Map.of_pairs([("ann", ["price"])]), LabelNames())
  second = Roster(Map.of_pairs([("ann", ["names"])]), first.labels)
  expect second.clearances.get("ann") == [Label(1)]
  expect second.labels.name_of(Label(0)) == "price"
}
