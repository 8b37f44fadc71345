// Every sale of a game, in a table that can be sorted.
import fields
import extra/data_table
import ../../share/game { Game }
import ./players { PlayerTag }
import ./words { Company }

pub data Entry {
  turn_index: Int,
  owner: Text,
  owner_seat: Int,
  cheese: Text,
  rack: Text,
  pusher: Text,
  pusher_seat: Int,
  age: Int,
  best_age: Int,
  points: Int,
}

pub Entry is fields.Fields

pub view Ledger(game: Game, company: Company) {
  // The names take the width that's left, since each has a badge beside it.
  live columns = [
    data_table.column("cheese", "Cheese", width: 88),
    data_table.column("owner", "Owner"),
    data_table.column("rack", "Rack", width: 72),
    data_table.column("pusher", "Pushed out by"),
    data_table.column("age", "Sold at", width: 84, numeric: true),
    data_table.column("best_age", "Best at", width: 84, numeric: true),
    data_table.column("points", "Points", width: 80, numeric: true),
  ]
  live table = data_table.table(
    entries(game, company),
    entry => "{entry.turn_index}",
    @columns,
    is_paged: false,
  )

  <data_table.Table table={@table} label="Sales">
    view cell(entry, field) {
      match field {
        "owner" => <span class="player">
          <PlayerTag seat={entry.owner_seat} company={company}/>
        </span>
        "pusher" => <span class="player">
          <PlayerTag seat={entry.pusher_seat} company={company}/>
        </span>
        else => "{@table.cell_text(entry, field)}"
      }
    }
  </data_table.Table>
}

fn entries(game: Game, company: Company) -> List<Entry> {
  var found = List<Entry>()
  for turn_index, turn in game.turns {
    sale = turn.sale else continue
    found.push(Entry {
      turn_index,
      owner: company.seats[sale.cheese.seat].name,
      owner_seat: sale.cheese.seat,
      cheese: sale.cheese.variety.title,
      rack: turn.move.rack.title,
      pusher: company.seats[turn.seat].name,
      pusher_seat: turn.seat,
      age: sale.age,
      best_age: sale.best_age,
      points: sale.points(),
    })
  }

  found
}
