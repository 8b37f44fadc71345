// Every sale of a game, in a table that can be sorted.
import fields
import extra/data_table
import ../../share/game { Game }
import ./words { Company }

pub data Entry {
  number: Int,
  owner: Text,
  cheese: Text,
  rack: Text,
  pusher: Text,
  age: Int,
  best_age: Int,
  points: Int,
}

pub Entry is fields.Fields

pub view Ledger(game: Game, company: Company) {
  live columns = [
    data_table.column("cheese", "Cheese"),
    data_table.column("owner", "Owner"),
    data_table.column("rack", "Rack"),
    data_table.column("pusher", "Pushed out by"),
    data_table.column("age", "Sold at", numeric: true),
    data_table.column("best_age", "Best at", numeric: true),
    data_table.column("points", "Points", numeric: true),
  ]
  live table =
    data_table.table(entries(game, company), entry => "{entry.number}", @columns, is_paged: false)

  <data_table.Table table={@table} label="Sales"/>
}

fn entries(game: Game, company: Company) -> List<Entry> {
  var found = List<Entry>()
  for number, turn in game.turns {
    sale = turn.sale else continue
    found.push(Entry {
      number,
      owner: company.seats[sale.cheese.seat].name,
      cheese: sale.cheese.variety.title,
      rack: turn.move.rack.title,
      pusher: company.seats[turn.seat].name,
      age: sale.age,
      best_age: sale.best_age,
      points: sale.points(),
    })
  }

  found
}
