fn line(item: Str, quantity: Amount) -> Line { Line { item, quantity } }

test "packs and loose items add up by their contents" {
  catalog = Catalog {
    contents: Map.of_pairs([
      ("water", [line("water", 1)]),
      ("rice", [line("rice", 1)]),
      ("family_pack", [line("water", 20), line("rice", 6)]),
    ]),
  }

  counts = catalog.count([line("family_pack", 10), line("water", 5)])
  expect counts == Map.of_pairs([("water", 205), ("rice", 60)])
  expect catalog.count([]).is_empty()
}
