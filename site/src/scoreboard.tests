import test_tabs { css }
import ./friends { Friend }
import ./helpers { ann, bo, cy, dee, eve, game_of, joined }
import ./music_box { Speaker }
import ./player { Silence, chest_sizes, open_game, scoreboard }

with test_tabs, Speaker = Silence {}

test "the scoreboard has the most first, and a tie shares a place" {
  tab = open_game(joined(game_of(ann), [dee, cy, bo]))
  expect scoreboard(tab) == ["1 Bo 7", "2 You 5", "2 Cy 5", "4 Dee 0"]
  expect tab.is_visible("You came 2nd of 4.")
  expect tab.texts(css(".chapter > h2"))[..2] == ["The scoreboard", "The mix-ups"]

  row = ".scoreboard tbody tr:first-child .stitches"
  expect tab.count(css("{row} > *")) == 10 and tab.count(css("{row} .missed")) == 3
  for round in [2, 9, 10] {
    expect tab.count(css("{row} .missed:nth-child({round})")) == 1
  }

  expect tab.name_of(css(row)) == "10 rounds. Missed: 2, 9 and 10."

  tab.click("Begin a new quilt")
  expect chest_sizes(tab) == ["11 patches", "2nd of 4"]
}

test "a keepsake with no friends has no scoreboard, and friends change nothing on its quilt" {
  tab = open_game(game_of(ann))
  expect tab.count(css(".scoreboard, .placing")) == 0
  annotations = tab.texts(css("#keepsake text, .summary, .mix-ups li"))
  with_friends = open_game(joined(game_of(ann), [bo]))
  expect with_friends.count(css(".scoreboard, .placing")) == 2
  expect with_friends.texts(css("#keepsake text, .summary, .mix-ups li")) == annotations
}

test "everyone is listed, however many there are" {
  crowd = List.filled_by(120, i => Friend { ..bo, name: "Bo {i}" })
  tab = open_game(joined(game_of(ann), crowd))
  expect scoreboard(tab) == crowd.map(friend => "1 {friend.name} 7") + ["121 You 5"]
  expect tab.is_visible("You came 121st of 121.")
}

test "on any screen, the stitches line up and stay on the page" {
  set_time_limit(120s)
  (width, height) = each((320, 480), (568, 280), (1280, 800))
  tab = open_game(joined(game_of(dee), [eve, Friend { ..bo, name: "W".repeat(20) }]))
  tab.resize(width, height)
  expect not tab.overflows_horizontally(css("html, .scoreboard, .scoreboard :is(div, td)"))
  rows = [1, 2, 3].map(row => tab.bounding_boxes(css("tr:nth-child({row}) .stitches > *")))
  expect rows.map(row => Int(row.size)) == [903, 10, 3]
  for row in rows {
    for round, stitch in row {
      first = rows[0][round]
      expect (stitch.x + stitch.width / 2.0 - first.x - first.width / 2.0).abs() < 0.5
      expect stitch.width > 8.0 and stitch.x + stitch.width < F64(width)
    }
  }
}
