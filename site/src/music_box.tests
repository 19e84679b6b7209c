import test_tabs { open_tab }
import ./player { Silence, next_birth, play, tally, touch }

test "the lullaby goes on where it left off, until the sound is turned off"
    with test_tabs, Speaker = Silence {} {
  tab = open_tab("/")
  _ = play(tab, [3, 0, 5])
  tab.click("Sound")
  touch(tab, next_birth(tab))
  expect Speaker.play.calls.map(call => call.args.phrase) == [lullaby[0], sigh, lullaby[1]]
}

test "the real music box plays in a browser without upsetting the game" with test_tabs {
  set_time_limit(120s)
  tab = open_tab("/")
  _ = play(tab, [3, 0])
  expect tally(tab) == ["5", "1", "1 of 3"]
}
