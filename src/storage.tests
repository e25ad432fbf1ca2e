import ./samples { field }

test "a piece's row gives back its base, whoever owns it" {
  base: Definition? = each(none, some(field(:text)), some(field(:text, "Earlier")))
  piece = Piece {
    definition: field(:text),
    is_customers: each(false, true),
    shipped: Map(),
    base: base.map(definition => Frozen.of(definition)),
  }

  expect PieceRow.of("notes", piece).piece() == piece
}
