// The cheeses that a player has yet to push.
import ../../share/cheese { Cheese, Secret }

// `cheeses` are the player's own, so each comes with its best age.
pub view Hand(cheeses: [Secret], chosen: Cheese?, on.choose: Cheese) {
  <div class="hand" role="group" aria-label="Your hand">
    for secret in cheeses.sorted_by(it => it.best_age) key secret.cheese {
      <button
        class="plain seat-{secret.cheese.seat}"
        aria-label="{secret.cheese.variety.title}, best at {secret.best_age}"
        aria-pressed={secret.cheese == chosen}
        on.click={on.choose(secret.cheese)}
      >
        <img src="/varieties/{secret.cheese.variety.name}.svg" alt="" width="32" height="32"/>
        <span class="variety">{secret.cheese.variety.title}</span>
        <span class="best">"best at " <b>"{secret.best_age}"</b></span>
      </button>
    }
  </div>
}
