import ./samples { field, pick_list }

test "a piece's row gives back its base, whoever owns it" {
  base: Definition? = each(none, some(field(:text)), some(field(:text, "Earlier")))
  piece = Piece {
    definition: field(:text),
    is_customers: each(false, true),
    shipped: Map(),
    base: base.map(definition => Frozen.of(definition)),
  }

  expect PieceRow.of("notes", piece).piece() == piece
}

test "a list's row gives back the options that were added to it" {
  piece = Piece {
    definition: pick_list(["gold", "trade", "vip"]),
    is_customers: false,
    shipped: Map(),
    added: added_options.stored(
      needs: Map.of_pairs([("shop", Frozen.of(["trade", "vip"])), ("club", Frozen.of(["vip"]))]),
      settled: Set.of(["gold", "staff"]),
    ),
  }

  expect PieceRow.of("tiers", piece).piece() == piece
}
