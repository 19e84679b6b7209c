// The family register, which is a table of every patch and how well it was remembered.
import fields
import extra/data_table
import ./families { Family }
import ./games { Game }
import ./memories { Stitch, lifeline, rounds_familiar }
import ./patch_art { Swatch }
import ./wording

data Entry { number: Size, name: Text, born: Int, familiar: Int, mix_ups: Text }
Entry is fields.Fields

fn entries(game: Game) -> List<Entry> {
  family = Family(game.quilt.seed)
  List.filled_by(game.quilt.size(), number => Entry {
    number,
    name: family.name(number),
    born: family.year(number),
    familiar: rounds_familiar(game.guesses, number),
    mix_ups: wording.confusions(game.guesses, number, family),
  })
}

pub view Register(game: Game) {
  live columns = [
    data_table.column("name", "Patch", cell_class: "wrap"),
    data_table.column("born", "Born"),
    data_table.column("familiar", "Familiar for"),
    data_table.column("lifeline", "Round by round", has_data: false),
    data_table.column("mix_ups", "Mix-ups", cell_class: "wrap"),
  ]
  live table =
    data_table.table(entries(game), entry => "{entry.number}", @columns, default_sort: "born")

  <section class="chapter">
    <h2>"The family register"</h2>
    <div class="label ledger register">
      <ul class="key" aria-hidden="true">
        for stitch in Stitch.all {
          if stitch != :unborn {
            <li><span class="stitch stitch-{stitch.name}"></span>{stitch.meaning}</li>
          }
        }
      </ul>
      <data_table.Table table={@table} label="The family register">
        view cell(entry, field) {
          match field {
            "name" => <Owner game={game} entry={entry}/>
            "born" => "{entry.born}"
            "familiar" => "{wording.rounds(entry.familiar)}"
            "lifeline" => <Lifeline stitches={lifeline(game.guesses, entry.number)}/>
            else => "{entry.mix_ups}"
          }
        }
      </data_table.Table>
      if @table.page_count > 1 { <data_table.Footer table={@table}/> }
    </div>
  </section>
}

view Owner(game: Game, entry: Entry) {
  live design = game.quilt.patches[entry.number].design

  <div class="owner">
    <Swatch design={@design}/>
    <div><b>{entry.name}</b><small aria-hidden="true">{@design.description()}</small></div>
  </div>
}

// The other columns say the same in words.
view Lifeline(stitches: [Stitch]) {
  <div class="lifeline" aria-hidden="true">
    for round, stitch in stitches key round { <span class="stitch stitch-{stitch.name}"></span> }
  </div>
}
