import test_tabs { open_tab }
import ./player { finish }

test "the saved picture has every patch, its tag, and the prints that they need" with test_tabs {
  set_time_limit(120s)
  tab = open_tab("/")
  babies = finish(tab, [3, 0, 1, 3])
  tab.click("Save a picture")
  [file] = tab.downloads() else panic("there should be one download")
  picture = file.text()
  expect file.name.ends_with("-family-quilt.svg")
    and picture.contains("You found 1 of 4 newcomers.")
  expect picture.split_text(`class="patch"`).list().size == 7 + 1
  expect babies.names.all(name => picture.contains(">{name}<"))
  expect picture.contains(`id="print-daisies"`)
}
