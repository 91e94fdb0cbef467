test "people with the same labels have the same clearance" {
  var names = LabelNames()
  filed = names.translate(Map.of_pairs([
    ("ann", ["price", "names"]),
    ("bob", ["names", "price", "names"]),
  ]))
  expect filed.get("ann") == [Label(0), Label(1)]
  expect filed.get("bob") == [Label(0), Label(1)]
}

test "a new label never takes the place of one that has left the file" {
  var names = LabelNames()
  _ = names.translate(Map.of_pairs([("ann", ["price"])]))
  filed = names.translate(Map.of_pairs([("ann", ["names"])]))
  expect filed.get("ann") == [Label(1)]
  expect names.name_of(Label(0)) == "price"
}
