// The table that compares the player's game with their friends'.
import fields
import extra/data_table
import ./games { Game }
import ./scores { standings }
import ./wording

data Row { player: Size, place: Int, name: Text, found: Int, finds: List<Bool> }
Row is fields.Fields

fn rows(game: Game) -> List<Row> {
  standings(game).map(standing => Row {
    player: standing.player,
    place: standing.place,
    name: if standing.player == 0 { "You" } else { game.friends[standing.player - 1].name },
    found: standing.found,
    finds: standing.finds,
  })
}

pub view Scoreboard(game: Game) {
  live columns = [
    data_table.column("place", "Place", sortable: false),
    data_table.column("name", "Name", sortable: false, cell_class: "wrap"),
    data_table.column("found", "Found", sortable: false),
    data_table.column("rounds", "Round by round", has_data: false),
  ]

  // Everyone is on one page.
  live query = data_table.Query { page_size: 1 + game.friends.size }
  live table = data_table.table(rows(game), row => "{row.player}", @columns, @query)

  <section class="chapter">
    <h2>"The scoreboard"</h2>
    <div class="label ledger scoreboard">
      <ul class="key" aria-hidden="true">
        <li><DotOrCross is_found={true}/>"Found"</li>
        <li><DotOrCross is_found={false}/>"Missed"</li>
      </ul>
      <data_table.Table table={@table} label="The scoreboard" cards={false}>
        view cell(row, field) {
          match field {
            "place" => "{row.place}"
            "name" => <bdi class.own={row.player == 0}>{row.name}</bdi>
            "found" => "{row.found}"
            else => <Finds finds={row.finds}/>
          }
        }
      </data_table.Table>
    </div>
  </section>
}

view Finds(finds: [Bool]) {
  <div class="stitches" role="img" aria-label={wording.misses(finds)}>
    for round, is_found in finds key round { <DotOrCross is_found={is_found}/> }
  </div>
}

view DotOrCross(is_found: Bool) {
  <span class={if is_found { "found" } else { "missed" }}></span>
}
