import ./notation { names, parse, price, show }

fn seen(report: Str, clearance: Clearance) -> Text { show(view(parse(report), clearance)) }

test "each reader sees a placeholder for each passage that they aren't cleared for" {
  report = "Offer (4bn) for <Acme)."
  expect seen(report, [price, names]) == report
  expect seen(report, [price]) == "Offer (4bn) for #."
  expect seen(report, [names]) == "Offer # for <Acme)."
  expect seen(report, []) == "Offer # for #."
}

test "a passage inside another needs both labels, and adds no placeholder to a hidden one" {
  report = "a<b(c)d(e))f"
  expect seen(report, [price, names]) == report
  expect seen(report, [names]) == "a<b#d#)f"
  expect seen(report, [price]) == "a#f"
}

test "an empty passage looks like any other" { expect seen("()(long)", []) == "##" }
