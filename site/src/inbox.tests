import random
import test_tabs { css, open_tab, wait }
import ./friends { Friend }
import ./helpers {
  ann, bo, chest_text, cy, dee, finished_record, game_of, joined, played, restored, seeking,
  silas_is_born,
}
import ./music_box { Speaker }
import ./player {
  Silence, another_tab, chest_sizes, give_it_away, headline, link_of, open_game, patches,
  saved_chest, saved_game, saves, scoreboard, take_out, tally,
}
import ./records { Record, record_of }

with test_tabs, Speaker = Silence {}

test "a damaged link says so, changes nothing and leaves the address" {
  (part, damaged) = each(
    ("3-4-5-1-7-0-9-2", "3-4-5"),
    ("3-4-5-1-7-0-9-2", "3-9-0-0"),
    ("3-4-5-1-7-0-9-2", "0-0-0-6"),
    ("quilt=11", "quilt=abc"),
    ("&from=Ann", ""),
    ("Ann", "abcdefghijklmnopqrstu"),
  )
  tab = open_game(played(11, [3]))
  before = saves(tab)
  tab.visit(link_of(ann).replace(part, damaged))
  expect tab.is_visible("This link is damaged") and tab.address() == "/"
  tab.click("Close")
  expect saves(tab) == before and tally(tab) == ["4", "1", "0 of 3"]
}

test "an address that isn't a link just opens the game" {
  tab = open_tab("/#top")
  expect headline(tab) == "Three to remember" and tab.count(css("dialog[open]")) == 0
  expect tab.address() == "/#top"
}

test "a player's own link shows their keepsake, with no scoreboard" {
  tab = open_game(game_of(ann))
  if each(false, true) {
    tab.click("Begin a new quilt")
    tab.click("Cedar chest")
    tab.click(css("dialog li button"))
  }

  tab.click("Challenge a friend")
  tab.type("Your name", " Ann ")
  tab.visit(link_of(ann))
  expect tab.count(css(".tag")) == 11 and tab.count(css(".scoreboard, dialog[open]")) == 0

  // Either the name or the guesses are someone else's.
  tab.visit(link_of(Friend { ..ann, name: "Al" }))
  tab.visit(link_of(Friend { ..bo, name: "Ann" }))
  expect scoreboard(tab) == ["1 Ann 7", "2 You 5", "2 Al 5"]
}

test "friends join a keepsake in the chest, which keeps its place, and the game is left alone" {
  set_time_limit(120s)
  later = List.filled_by(12, i => finished_record(100 + i, 6))
  tab = open_game(silas_is_born(), later + [record_of(game_of(ann))])
  game = tab.stored(:local, "game")
  for friend in [dee, cy, bo, cy] {
    tab.visit(link_of(friend))
    expect tab.count(css("dialog[open]")) == 0 and tab.address() == "/"
  }

  expect scoreboard(tab) == ["1 Bo 7", "2 You 5", "2 Cy 5", "4 Dee 0"]
  tab.reload()
  expect headline(tab) == "Silas is born" and tally(tab) == ["6", "2", "0 of 3"]
  expect tab.stored(:local, "game") == game
  tab.click("Cedar chest")
  expect tab.count(css("dialog li")) == 12
  tab.click("Older")
  expect tab.texts(css("dialog small")) == ["11 patches", "2nd of 4"]
}

test "a friend joins the earliest keepsake of a quilt, and a link from a later one adds nobody" {
  unfinished = Record { seed: 11, touches: [3] }
  tab = open_game(silas_is_born(), [record_of(game_of(dee)), record_of(game_of(ann)), unfinished])
  tab.store(:local, "name", `"Dee"`)
  tab.visit(link_of(dee))
  tab.visit(link_of(bo))
  expect scoreboard(tab) == ["1 Bo 7", "2 You 5"]
  expect chest_sizes(tab) == ["6 patches", "11 patches", "2nd of 2"]
}

test "a friend who joins a finished game joins its keepsake too, which isn't doubled" {
  tab = open_game(played(11, [0, 0, 0]))
  tab.visit(link_of(ann))
  tab.click("See the keepsake")
  wait(2s)
  tab.visit(link_of(bo))
  expect scoreboard(tab) == ["1 Bo 7", "2 Ann 5", "3 You 0"]
  expect chest_sizes(tab) == ["6 patches", "3rd of 3"]
  tab.click("Begin a new quilt")
  expect chest_sizes(tab) == ["6 patches", "3rd of 3"]
}

test "a friend joins the quilt that's being played, in every tab" {
  game = joined(seeking(11, 7), [ann])
  first = open_game(game)
  second = another_tab(11)
  before = patches(first)
  first.visit(link_of(bo))
  for tab in [first, second] {
    expect headline(tab) == "Winnie is born" and tally(tab) == ["7", "3", "7", "0 of 3"]
    expect patches(tab) == before and tab.address() == "/"
  }

  player.touch(first, game.quilt.patches[6].design.description())
  expect first.texts(css(".report")) == ["Ann took Flora’s for it.", "Bo found it."]
  first.click("Start over")
  first.click("Unpick it")
  expect tally(first) == ["3", "0", "0 of 3"] and tally(second) == tally(first)
}

test "a link doesn't interrupt the resewing, in its own tab or another" {
  first = open_game(played(11, [3]))
  second = another_tab(11)
  first.click("Welcome the next baby")
  wait(200ms)
  each(first, second).visit(link_of(bo))
  wait(2s)
  for tab in [first, second] { expect tally(tab) == ["5", "1", "7", "0 of 3"] }
}

test "a keepsake that's out keeps up with links in other tabs" {
  first = open_game(silas_is_born(), [record_of(game_of(ann))])
  first.visit(link_of(dee))
  second = another_tab(2027, link_of(bo))
  for tab in [first, second] { expect scoreboard(tab) == ["1 Bo 7", "2 You 5", "3 Dee 0"] }
}

test "a link closes whatever would hide its quilt" {
  tab = open_game(silas_is_born(), [record_of(game_of(ann))])
  tab.click(each("Cedar chest", "Start over"))
  tab.visit(link_of(bo))
  expect tab.count(css("dialog[open]")) == 0 and tab.is_visible("You came 2nd of 2.")
  tab.visit(link_of(bo, 2027))
  expect tally(tab) == ["6", "2", "7", "0 of 3"]
  tab.click("Start over")
  expect tab.is_visible("Unpick it")
}

test "a name reaches the screen just as it was typed" {
  name: Text = each("<b>Zoë & Al</b>", "a+b=c#d%41")
  tab = open_game(played(11, [3]))
  tab.visit(link_of(Friend { ..ann, name }))
  expect tab.texts(css(".report")) == ["{name} found it."]
}

type Step = link | find | miss | reload | other_tab | give

// What the README's rules say should be saved.
data Model { game: Record, chest: List<Record> = [], seeds_given: List<Int> = [] }

fn Model.mistakes(self) -> Int {
  List.filled_by(@game.touches.size, round => @game.touches[round] != round + 3).count(it => it)
}

fn Model.open(edit self, seed: Int, friend: Friend, is_taken: Bool) {
  if seed == @game.seed {
    if not @game.friends.has(friend) { @game.friends.push(friend) }
  } else if @chest.find_where(kept => kept.seed == seed) is some(i) {
    if not @chest[i].friends.has(friend) { @chest[i].friends.push(friend) }
  } else if is_taken and not @seeds_given.has(seed) {
    if @mistakes() == 3 { @chest.insert(0, Record { ..@game, has_gone_on: true }) }
    @game = Record { seed, friends: [friend] }
  }
}

test "random runs of links, guesses and gifts, in two tabs, save what a plain model does" {
  set_time_limit(240s)
  run = each(0..24)
  var rng = random.new(run)
  var model = Model { game: Record { seed: 11, touches: [0, 0] } }
  var tab = open_game(played(11, [0, 0])), other = another_tab(11)

  // The later runs begin with some keepsakes, and are the ones that give any away.
  has_gifts = run >= 16
  if has_gifts {
    model.chest = [103, 12, 108].map(seed => finished_record(seed, 6))
    tab.store(:local, "chest", chest_text(model.chest))
    other.reload()
  }

  steps = Step.all.filter(step => has_gifts or step != :give)
  for _ in 0..20 {
    step = if rng.below(3) == 0 { Step.link } else { steps[rng.below(steps.size)] }
    match step {
      :link => {
        friend = [ann, bo, cy, dee][rng.below(4)]
        (seed, is_taken) = (11 + rng.below(2), rng.below(3) == 0)
        is_given = model.seeds_given.has(seed)
        is_new =
          seed != model.game.seed and model.chest.all(kept => kept.seed != seed) and not is_given
        tab.visit(link_of(friend, seed))
        expect tab.count(css("#invitation")) == Int(is_new)
        expect tab.count(css(".at-stake")) == Int(is_new and model.mistakes() < 3)
        if is_new {
          tab.click(if is_taken { "Take the challenge" } else { "Not now" })
        }

        if is_given { tab.click("Close") }
        if tab.is_visible("Put it back in the chest") { tab.click("Put it back in the chest") }
        model.open(seed, friend, is_taken)
      }
      :find | :miss => if model.mistakes() < 3 {
        model.game.touches.push(if step == :find { model.game.touches.size + 3 } else { 0 })
        quilt = restored(model.game).quilt
        _ = player.next_birth(tab)
        player.touch(tab, quilt.patches[model.game.touches.last() else 0].design.description())
      }
      :give => if not model.chest.is_empty() {
        place = rng.below(model.chest.size)
        for either in [other, tab] { take_out(either, place) }
        give_it_away(tab)
        model.seeds_given.push(model.chest.remove(place).seed)
      }
      :reload => tab.reload()
      :other_tab => (tab, other) = (other, tab)
    }

    expect saved_game(tab) == model.game
    expect saved_chest(tab).quilts == model.chest
    expect tally(tab) == tally(other) and tab.address() == "/"
  }
}
