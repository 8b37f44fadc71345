// The three racks, and what happens on one of them.
import ./cheese { Age, Cheese }

pub table Rack | title: Str | speed: Int {
  cool         | "Cool"     | 1
  mild         | "Mild"     | 2
  warm         | "Warm"     | 3
}

// What a player can push. Crates are for the end of the game, when the hands are empty.
pub type Load = cheese(Cheese) | crate

// A load on a rack. `turn` is the one that pushed it there, so no two pieces have the same.
pub data Piece { key turn: Int, load: Load, age: Age = 0 }

// What's on one rack, from the near end to the far end.
pub type Shelf = List<Piece>

pub fn has_cheese(shelf: [Piece]) -> Bool { shelf.any(piece => piece.load is :cheese(_)) }

// Slides a piece onto the near end, and returns whatever that drops off the far end.
pub fn slide(edit shelf: Shelf, room: Int, piece: Piece) -> Piece? {
  require room >= 1
  claim if (old shelf).size >= room {
    result == (old shelf).last() and shelf == [piece] + (old shelf)[..(old shelf).size - 1]
  } else {
    result is none and shelf == [piece] + old shelf
  }

  claim every cheese: Cheese {
    copies(shelf, cheese) + (if result?.load == :cheese(cheese) { 1 } else { 0 })
      == copies(old shelf, cheese) + (if piece.load == :cheese(cheese) { 1 } else { 0 })
  }

  dropped = if shelf.size >= room { shelf.pop() } else { none }
  shelf.insert(0, piece)
  dropped
}

pub fn aged(shelf: [Piece], steps: Int) -> Shelf {
  require steps >= 0
  claim every cheese: Cheese { copies(result, cheese) == copies(shelf, cheese) }

  shelf.map(piece => Piece { ..piece, age: piece.age + steps })
}

pub spec fn copies(shelf: [Piece], cheese: Cheese) -> Int {
  shelf.count(piece => piece.load == :cheese(cheese))
}
