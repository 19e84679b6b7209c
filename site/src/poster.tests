import test_tabs { open_tab }
import ./helpers { ann, bo, game_of, joined }
import ./player { finish, open_game }

test "the saved picture has every patch, its tag, and the prints that they need" with test_tabs {
  set_time_limit(120s)
  tab = open_tab("/")
  babies = finish(tab, [3, 0, 1, 3])
  tab.click("Save a picture")
  [file] = tab.downloads() else panic("there should be one download")
  picture = file.text()
  expect file.name.ends_with("-family-quilt.svg")
    and picture.contains("You found 1 of 4 newcomers.")
  expect picture.split_text(`class="patch"`).list().size == 7 + 1
  expect babies.names.all(name => picture.contains(">{name}<"))
  expect picture.contains(`id="print-daisies"`)
}

test "the picture has the family's name and the player's score, and no friend" with test_tabs {
  set_time_limit(120s)
  tab = open_game(joined(game_of(ann), [bo]))
  tab.click("Save a picture")
  [file] = tab.downloads() else panic("there should be one download")
  picture = file.text()
  expect file.name == "fairweather-family-quilt.svg"
  expect picture.contains("The Fairweather Family Quilt, 1880–1935")
  expect picture.contains(
    "You found 5 of 8 newcomers. With 11 patches, it’s big enough for a cradle."
  )
  expect tab.screen().contains("Bo") and not picture.replace("viewBox", "").contains("Bo")
}
