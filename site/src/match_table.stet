// Everyone's points in each game of a match, and links to the games that are over.
import fields
import extra/data_table
import ../../share/tally { Tally }
import ./players { PlayerTag }
import ./words { Company }

pub data Line { seat: Int, name: Text, total: Int }

pub Line is fields.Fields

pub view MatchTable(id: Str, tally: Tally, company: Company) {
  live lines = List.filled_by(tally.players, seat => Line {
    seat,
    name: company.seats[seat].name,
    total: tally.total(seat),
  })

  live columns = [data_table.column("name", "Player", sortable: false, cell_class: "wrap")]
    + List.filled_by(tally.players, index => game_column(index + 1))
    + [data_table.column("total", "Total", sortable: false)]
  live table = data_table.table(@lines, line => "{line.seat}", @columns)
  live finished = tally.games.filter(game => game.is_over())

  <section class="card match-table">
    <h2>"Points in each game"</h2>
    <data_table.Table table={@table} label="Points in each game" cards={false}>
      view cell(line, field) {
        match field {
          "name" => <span class="player">
            <PlayerTag seat={line.seat} company={company} marks_reader={true}/>
          </span>
          "total" => <b>"{line.total}"</b>
          else => "{points_in(tally, field, line.seat)}"
        }
      }
    </data_table.Table>
    if not @finished.is_empty() {
      <p class="row games">
        <span class="muted">"Sales and replay:"</span>
        for game in @finished key game.number {
          <a href="/caves/{id}?game={game.number}">"Game {game.number}"</a>
        }
      </p>
    }
  </section>
}

// Its field is the game's number.
fn game_column(number: Int) -> data_table.Column {
  data_table.column("{number}", "{number}", numeric: true, has_data: false)
}

fn points_in(tally: Tally, field: Str, seat: Int) -> Text {
  game = tally.games.first_where(it => "{it.number}" == field) else return "–"
  "{game.score(seat)}"
}
