// A cheese, and what it earns at market.

pub const youngest_best = 3
pub const oldest_best = 12
pub const top_points = 10

pub type Age = Int where it >= 0
pub type BestAge = Int where youngest_best <= it <= oldest_best

// A variety is only a name. It says nothing about a cheese's best age.
pub table Variety | title: Str {
  brie            | "Brie"
  gouda           | "Gouda"
  stilton         | "Stilton"
  comte           | "Comté"
  cheddar         | "Cheddar"
  feta            | "Feta"
  edam            | "Edam"
  tomme           | "Tomme"
}

// Players are known by their seats, which count from 0. Each has one cheese of a variety at most.
pub data Cheese { seat: Int, variety: Variety }

// What only a cheese's owner knows.
pub data Secret { cheese: Cheese, best_age: BestAge }

pub fn best_age_in(secrets: [Secret], wanted: Cheese) -> BestAge? {
  secrets.first_where(secret => secret.cheese == wanted)?.best_age
}

pub data Sale { cheese: Cheese, age: Age, best_age: BestAge }

pub fn Sale.points(self) -> Int {
  claim result == spec_points(@age, @best_age)

  points(@age, @best_age)
}

pub fn points(age: Age, best_age: BestAge) -> Int {
  claim result == spec_points(age, best_age)

  // A sale never costs its owner anything, and only a perfect one earns the full ten.
  claim 0 <= result <= 10 and (result == 10) == (age == best_age)

  max(0, top_points - (age - best_age).abs())
}

// The brief's rule for a sale. Every claim about points uses this, and none of the code above.
pub spec fn spec_points(age: Int, best_age: Int) -> Int {
  max(0, 10 - max(age - best_age, best_age - age))
}
