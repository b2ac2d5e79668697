// Short ways for tests to write parts.
import ./parts { Part, Position, ShelfWidth }
import ./pots { Glaze, Length, Pot, Shape }

pub fn bare(id: Int, shape: Shape, left: Position, bottom: Position) -> Part {
  Part { id, kind: :pot(Pot { maker: "Bo", shape }), left, bottom }
}

pub fn glazed(id: Int, glaze: Glaze, shape: Shape, left: Position, bottom: Position) -> Part {
  Part { id, kind: :pot(Pot { maker: "Ines", shape, glaze }), left, bottom }
}

pub fn shelf(id: Int, width: ShelfWidth, left: Position, bottom: Position) -> Part {
  Part { id, kind: :shelf(width), left, bottom }
}

pub fn post(id: Int, height: Length, left: Position, bottom: Position) -> Part {
  Part { id, kind: :post(height), left, bottom }
}
