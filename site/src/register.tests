import test_tabs { css, open_tab, wait }
import ./helpers { fooled_by_heirlooms, fooled_by_twins }
import ./music_box { Speaker }
import ./player { Silence, finish, next_birth, open_game, patches, sample_game, touch }

with test_tabs, Speaker = Silence {}

test "the register lists every patch in order of birth, and can be sorted" {
  tab = open_tab("/")
  babies = finish(tab, sample_game)
  expect tab.texts(css(".owner b")) == babies.names
  expect tab.texts(css("tbody tr > :nth-child(3)")).join(", ")
    == "7 rounds, 2 rounds, 7 rounds, 6 rounds, 2 rounds, 4 rounds, 3 rounds, 2 rounds, 1 round, 0 rounds"
  expect tab.texts(css("tbody tr > :nth-child(5)"))[7] == "Passed over for {babies.names[4]}’s."

  tab.click("Familiar for")
  expect tab.texts(css(".owner b"))[..2] == [babies.names[9], babies.names[8]]
}

test "the lifelines have a stitch for each patch in each round" {
  tab = open_tab("/")
  _ = finish(tab, sample_game)
  expect Stitch.all.map(stitch => tab.count(css(".lifeline .stitch-{stitch.name}")))
    == [21, 4, 3, 34, 3, 5]
}

test "a long game's register goes on to a second page" {
  set_time_limit(120s)
  tab = open_tab("/")
  babies = finish(tab, List.filled_by(21, round => round + 3) + [0, 1, 2])
  tab.click("Next page")
  expect tab.texts(css(".owner b")) == babies.names[25..]
}

test "the keepsake's years are the ones that were shown at each birth" {
  tab = open_tab("/")
  heirloom = patches(tab)[0]
  var years = List<Text>()
  for _ in 0..3 {
    _ = next_birth(tab)
    years.push(tab.texts(css(".eyebrow"))[0].replace(" · first generation", ""))
    touch(tab, heirloom)
  }

  tab.click("See the keepsake")
  wait(2s)
  born = tab.texts(css("tbody tr > :nth-child(2)"))
  expect born[3..] == years
  expect tab.texts(css(".eyebrow")) == [
    "A keepsake · {born[0]}–{years[2]}",
    "Thread 1 · {years[0]}",
    "Thread 2 · {years[1]}",
    "Thread 3 · {years[2]}",
  ]
}

test "each row has its own patch's picture and lifeline" {
  game = fooled_by_twins(2027)
  tab = open_game(game)
  for number, patch in game.quilt.patches {
    (row, design) = ("tbody tr:nth-child({number + 1})", patch.design)
    expect tab.name_of(css("{row} .swatch")) == design.description()
    expect tab.attribute(css("{row} .dye"), "fill") == "{design.dye.color}"
    expect tab.attribute(css("{row} .print"), "fill") == "url(#print-{design.print.name})"
    expect tab.attribute(css("{row} .accent"), "fill") == "{design.accent.color}"
    expect tab.attribute(css("{row} .dye"), "d")
      == design.block.piecing().printed.map(piece => piece.outline()).join("")
    for round, stitch in lifeline(game.guesses, number) {
      expect tab.count(css("{row} .stitch-{stitch.name}:nth-child({round + 1})")) == 1
    }
  }
}

test "a long game's lifelines show on a phone" {
  set_time_limit(120s)
  tab = open_game(fooled_by_heirlooms(1, 64))
  tab.resize(375, 740)
  expect tab.bounding_box(css("tbody tr:first-child .stitch:first-child")).width > 1.0
}
