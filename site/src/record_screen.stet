// A person's finished games and matches, and what they add up to.
import fields
import locale
import extra/data_table
import ../../src/record { Outcome }
import ./layout { Shell }
import ./needed { Title }
import ./words

view RecordScreen() at "/record" in Shell {
  live outcomes = await Server.record.all()
  live games = @outcomes.filter(it => it.played is not :whole_match)
  live matches = @outcomes.filter(it => it.played is :whole_match)

  <Title name="Your record"/>
  <h1>"Your record"</h1>
  if @outcomes.is_empty() {
    <div class="empty">
      <h2>"Nothing has been to market yet"</h2>
      <p>"The games that you finish will be listed here."</p>
    </div>
  } else {
    <Totals games={@games} matches={@matches}/>
    if not @matches.is_empty() {
      <h2>"Matches"</h2>
      <Outcomes outcomes={@matches} label="Finished matches" score_label="Total"/>
      <h2>"Games"</h2>
    }
    <Outcomes outcomes={@games} label="Finished games" score_label="Points"/>
  }
}

view Totals(games: [Outcome], matches: [Outcome]) {
  live average = F64(games.sum(it => it.score)) / F64(games.sum(it => it.sales))

  <dl class="stats">
    <div><dt>"Games"</dt><dd>"{games.size}"</dd></div>
    <div><dt>"Wins"</dt><dd>"{games.count(it => it.place == 1)}"</dd></div>
    <div><dt>"Points a sale"</dt><dd>{@average.to_fixed(1)}</dd></div>
    <div><dt>"Perfect sales"</dt><dd>"{games.sum(it => it.perfect_sales)}"</dd></div>
    if not matches.is_empty() {
      <div><dt>"Matches"</dt><dd>"{matches.size}"</dd></div>
      <div><dt>"Matches won"</dt><dd>"{matches.count(it => it.place == 1)}"</dd></div>
    }
  </dl>
}

// `number` is a game's number in its match, and `part` says that in words.
pub data GameRow {
  id: Text,
  number: Int?,
  part: Text,
  name: Text,
  ended: Moment,
  rivals: Text,
  place: Int,
  score: Int,
}

pub GameRow is fields.Fields

view Outcomes(outcomes: [Outcome], label: Str, score_label: Str) {
  live rows = outcomes.map(it => GameRow {
    id: it.id,
    number: if it.played is :match_game(number, _) { number } else { none },
    part: if it.played is :match_game(number, count) { words.game_of(number, count) } else { "" },
    name: it.name,
    ended: it.ended,
    rivals: it.rivals.join(", "),
    place: it.place,
    score: it.score,
  })

  live columns = [
    data_table.column("name", "Cave"),
    data_table.column("rivals", "Against"),
    data_table.column("ended", "Finished"),
    data_table.column("place", "Place", numeric: true),
    data_table.column("score", score_label, numeric: true),
  ]
  live table = data_table.table(@rows, row => "{row.id} {row.part}", @columns)

  <data_table.Table table={@table} label={label}>
    view cell(row, field) {
      match field {
        "name" => if row.number is some(number) {
          <a class="row-link" href="/caves/{row.id}?game={number}">{row.name}</a>
          " " <span class="badge">{row.part}</span>
        } else {
          <a class="row-link" href="/caves/{row.id}">{row.name}</a>
        }
        "ended" => "{locale.date_time(row.ended)}"
        "place" => "{words.place(row.place)}"
        else => "{@table.cell_text(row, field)}"
      }
    }
  </data_table.Table>
  <data_table.Footer table={@table}/>
}
