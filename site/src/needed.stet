// What a cave needs from its reader, and how a page says so, whichever screen they're on.
import icons { Icon }
import ../../src/caves { Summary, Table }

// A title gives these in this order.
pub table Need | label: Str {
  turn         | "Your turn"
  ready        | "Ready?"
}

// For a cave in the reader's list.
pub fn in_summary(cave: Summary) -> Need? {
  match cave.status {
    :my_turn(_) => :turn
    :my_ready(_) => :ready
    :gathering | :their_turn(_) | :between_games => none
  }
}

// For the cave that's on the screen, so that this changes at the same moment as its racks do.
pub fn at_table(table: Table, my_seat: Int) -> Need? {
  if table.awaited.has(my_seat) { return :ready }
  if not table.game.is_over() and table.game.seat_to_move() == my_seat { :turn } else { none }
}

// A screen's title, which speaks for all the reader's caves. The frame has awaited the same query.
pub view Title(name: Str) {
  live mine = Server.caves.mine()

  <title>{title((@mine else []).map(in_summary), name)}</title>
}

// A cave's own title speaks for that cave alone.
pub view CaveTitle(name: Str, need: Need?) { <title>{title([need], name)}</title> }

// `needs` has an item for each cave.
fn title(needs: [Need?], name: Str) -> Text {
  labels = Need.all.filter(need => needs.has(need)).map(need => Text(need.label))
  (labels + [Text(name)]).join(" · ")
}

// What's in the Caves link. It has a mark, since a phone shows no title.
pub view CavesLabel(mine: [Summary]) {
  live is_needed = mine.any(cave => in_summary(cave) is not none)

  <span class="picture">
    <Icon name={icons.warehouse}/>
    if @is_needed { <span class="mark"></span> }
  </span>
  "Caves"
  if @is_needed { <span class="sr-only">" (you're needed)"</span> }
}
