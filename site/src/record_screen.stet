// A person's finished games, and what they add up to.
import fields
import locale
import extra/data_table
import ../../src/record { Outcome }
import ./layout { Shell }
import ./words

view RecordScreen() at "/record" in Shell {
  live outcomes = await Server.record.all()

  <title>"Your record"</title>
  <h1>"Your record"</h1>
  if @outcomes.is_empty() {
    <div class="empty">
      <h2>"Nothing has been to market yet"</h2>
      <p>"The games that you finish will be listed here."</p>
    </div>
  } else {
    <Totals outcomes={@outcomes}/>
    <Games outcomes={@outcomes}/>
  }
}

view Totals(outcomes: [Outcome]) {
  live average = F64(outcomes.sum(it => it.score)) / F64(outcomes.sum(it => it.sales))

  <dl class="stats">
    <div><dt>"Games"</dt><dd>"{outcomes.size}"</dd></div>
    <div><dt>"Wins"</dt><dd>"{outcomes.count(it => it.place == 1)}"</dd></div>
    <div><dt>"Points a sale"</dt><dd>{@average.to_fixed(1)}</dd></div>
    <div><dt>"Perfect sales"</dt><dd>"{outcomes.sum(it => it.perfect_sales)}"</dd></div>
  </dl>
}

pub data GameRow { id: Text, name: Text, ended: Moment, rivals: Text, place: Int, score: Int }

pub GameRow is fields.Fields

view Games(outcomes: [Outcome]) {
  live rows = outcomes.map(it => GameRow {
    id: it.id,
    name: it.name,
    ended: it.ended,
    rivals: it.rivals.join(", "),
    place: it.place,
    score: it.score,
  })

  live columns = [
    data_table.column("name", "Cave"),
    data_table.column("rivals", "Against"),
    data_table.column("ended", "Finished"),
    data_table.column("place", "Place", numeric: true),
    data_table.column("score", "Points", numeric: true),
  ]
  live table = data_table.table(@rows, row => row.id, @columns)

  <data_table.Table table={@table} label="Finished games">
    view cell(row, field) {
      match field {
        "name" => <a class="row-link" href="/caves/{row.id}">{row.name}</a>
        "ended" => "{locale.date_time(row.ended)}"
        "place" => "{words.place(row.place)}"
        else => "{@table.cell_text(row, field)}"
      }
    }
  </data_table.Table>
  <data_table.Footer table={@table}/>
}
