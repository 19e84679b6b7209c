import json
import test_tabs { css, open_tab }
import ./fabrics { Print }
import ./helpers { played }
import ./motifs { motif }
import ./records { record_of }

test "each place shows its own patch's pieces, fabrics and turn" with test_tabs {
  var game = played(7, List.filled_by(13, round => round + 3))
  game.go_on()
  tab = open_tab("/")
  tab.store(:local, "game", json.encode(record_of(game)))
  tab.reload()
  expect tab.count(css(".patch")) == 17

  for place, cell in Layout(17).places {
    design = game.quilt.patches[game.quilt.order[place]].design
    drawn = "g[transform=\"translate({cell.left()} {cell.top()})\"]"
    expect tab.name_of(css("#place-{place}")) == design.description()
    expect tab.attribute(css("{drawn} .dye"), "fill") == "{design.dye.color}"
    expect tab.attribute(css("{drawn} .print"), "fill") == "url(#print-{design.print.name})"
    expect tab.attribute(css("{drawn} .accent"), "fill") == "{design.accent.color}"
    expect tab.attribute(css("{drawn} .dye"), "d")
      == design.block.piecing().printed.map(piece => piece.outline()).join("")
    expect tab.attribute(css("{drawn} .accent"), "d")
      == design.block.piecing().plain.map(piece => piece.outline()).join("")
    expect tab.attribute(css("{drawn} .piecing"), "transform")
      == "rotate({sewing.turns(7, 17)[place].degrees} 60 60)"
  }
}

test "each print is drawn from the shapes that the proof compared" with test_tabs {
  tab = open_tab("/")
  for print in Print.all {
    expect "{print.fill}" == "url(#print-{print.name})"
    expect tab.count(css("#print-{print.name} g > *")) == motif(print).size
    for i, coat in motif(print) {
      expect tab.attribute(css("#print-{print.name} path:nth-child({i + 1})"), "d")
        == coat.shapes.map(shape => shape.outline()).join("")
    }
  }
}
