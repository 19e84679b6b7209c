import test_tabs { css, open_tab }
import ./helpers { fooled_by_heirlooms, fooled_by_twins }
import ./music_box { Speaker }
import ./player { Silence, finish, open_game, patches, sample_game, tally }

with test_tabs, Speaker = Silence {}

test "each patch's tag has its owner, and how long it stayed familiar" {
  tab = open_tab("/")
  babies = finish(tab, sample_game)
  expect tab.texts(css(".summary"))
    == ["You found 4 of 7 newcomers. With 10 patches, it’s big enough for a cradle."]

  // Only the two that were taken for new are in red.
  expect tab.texts(css(`.tag text[fill="#c22f2a"]`)) == ["2 rounds", "2 rounds"]

  tags = tab.texts(css(".tag text"))
  for number, rounds in [7, 2, 7, 6, 2, 4, 3, 2, 1, 0] {
    place = patches(tab).find("{babies.names[number]}’s patch") else panic("no such patch")
    expect tags[2 * place] == babies.names[number]
    expect tags[2 * place + 1] == (if rounds == 1 { "1 round" } else { "{rounds} rounds" })
  }
}

test "each mix-up has a card, and a thread between its two patches" {
  set_time_limit(120s)
  tab = open_tab("/")
  babies = finish(tab, sample_game)
  threads = tab.bounding_boxes(css(".thread"))
  expect threads.size == 3
  for i, (touched, newest) in [(1, 5), (4, 7), (1, 9)] {
    for (end, number) in [("touched", touched), ("newest", newest)] {
      card = ".mix-ups li:nth-child({i + 1}) .{end}"
      expect tab.name_of(css("{card} .swatch")) == babies.patches[number]
      expect tab.texts(css("{card} b")) == [babies.names[number]]
      expect tab.bounding_box(css(".{end}-{i + 1}")).overlaps(threads[i])
      expect tab.bounding_box(css(".{end}-{i + 1}"))
        .overlaps(tab.bounding_box("{babies.names[number]}’s patch"))
    }
  }
}

test "touching a patch tells its story, and touching it again puts that away" {
  tab = open_tab("/")
  babies = finish(tab, sample_game)
  tab.click("{babies.names[1]}’s patch")
  expect tab.name_of(css(".details .swatch")) == babies.patches[1]
  expect tab.texts(css(".history"))
    == ["Familiar for 2 rounds. Taken for {babies.names[5]}’s and {babies.names[9]}’s."]
  tab.click("{babies.names[1]}’s patch")
  expect tab.is_visible("Touch any patch for its story.")
}

test "a new quilt starts afresh, with other patches" {
  tab = open_tab("/")
  babies = finish(tab, [0, 0, 0])
  tab.click("Begin a new quilt")
  expect tally(tab) == ["3", "0", "0 of 3"]
    and patches(tab).sorted() != babies.patches[..3].sorted()
}

test "the keepsake says how each twin differs from the patch that it was confused with" {
  tab = open_game(fooled_by_twins(2027))
  expect tab.texts(css(".mix-up figcaption b")) == ["Rufus", "Leo", "Silas", "Nina", "Nell", "Hana"]
  expect tab.texts(css(".mix-up > p")) == [
    "They differ only in their print.",
    "They differ only in their piecing.",
    "They differ only in their accent.",
  ]

  tab.click("Nina’s patch")
  expect tab.texts(css(".portrait p")) == [
    "Moonrise in red daisies with yellow. It borrows its print, main color and accent from Silas’s.",
  ]
  expect tab.texts(css(".history")) == ["Familiar for 1 round. Passed over for Silas’s."]
  tab.click("Silas’s patch")
  expect tab.texts(css(".history")) == ["Familiar for 9 rounds. Taken for Nina’s."]
}

test "a mix-up shows the newcomer's favorite, if it has one" {
  tab = open_game(fooled_by_heirlooms(11, 20))
  expect tab.count(css(".mix-ups .favorite")) == 3
  expect tab.texts(css(".mix-ups li:first-child .favorite p"))
    == ["Jamal’s borrows its piecing, print and main color from Ada’s."]
  expect tab.name_of(css(".mix-ups li:first-child .favorite .swatch"))
    == "Schoolhouse in plum rings with sky"
  expect open_game(fooled_by_heirlooms(12, 6)).count(css(".favorite")) == 0
}
