// What a computer player is told about its own cheeses. Anyone can work out what it would do with
// any hand, so its moves give away whatever it knows. It's therefore never told a best age.
import ../share/cheese { BestAge, Cheese, Secret, oldest_best, youngest_best }

pub table Ripening | youngest: BestAge | oldest: BestAge {
  early            | youngest_best     | 7
  late             | 8                 | oldest_best
}

pub data Hint { cheese: Cheese, ripening: Ripening }

pub fn Hint.of(secret: Secret) -> Hint {
  claim result.cheese == secret.cheese and (result.ripening is :early) == (secret.best_age < 8)
  claim result.ripening.youngest <= secret.best_age <= result.ripening.oldest

  is_early = secret.best_age <= Ripening.early.oldest
  Hint { cheese: secret.cheese, ripening: if is_early { :early } else { :late } }
}
