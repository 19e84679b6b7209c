import ./helpers { ann, finished_record }

const anns = "quilt=11&from=Ann&guesses=3-4-5-1-7-0-9-2"

test "a link is read in any order, whatever else has been added to it" {
  fragment = each(anns, "guesses=3-4-5-1-7-0-9-2&via=mail&from=%20Ann&quilt=11")
  expect read_fragment(fragment) == :challenge(Challenge { seed: 11, friend: ann })
}

test "any challenge is read back from its link" (seed: Int, typed: Text, found: u8) {
  name = name_from(typed) else "a+b=c&d#e%41"
  challenge = Challenge {
    seed,
    friend: Friend { name, touches: finished_record(seed, Int(found) + 6).touches },
  }

  expect read_fragment(challenge.fragment()) == :challenge(challenge)
}

test "a link that isn't a named player's finished game is damaged" {
  (part, damaged) = each(
    ("3-4-5-1-7-0-9-2", "3-4-5"),
    ("3-4-5-1-7-0-9-2", "3-9-0-0"),
    ("3-4-5-1-7-0-9-2", "0-0-0-6"),
    ("3-4-5-1-7-0-9-2", ""),
    ("3-4-5-1-7-0-9-2", "0--0-0"),
    ("3-4-5-1-7-0-9-2", "0-0-0-"),
    ("3-4-5-1-7-0-9-2", "0-0-99999999999999999999"),
    ("&guesses=3-4-5-1-7-0-9-2", ""),
    ("quilt=11", "quilt=abc"),
    ("quilt=11", "quilt=99999999999999999999"),
    ("quilt=11", "quilt=11&quilt=12"),
    ("quilt=11&", ""),
    ("&from=Ann", ""),
    ("Ann", ""),
    ("Ann", "%20%20"),
    ("Ann", "abcdefghijklmnopqrstu"),
    ("Ann", "An%"),
    ("Ann", "%ff"),
  )
  expect read_fragment(anns.replace(part, damaged)) == :damaged
}

test "a game that found every newcomer is finished, and none is longer" {
  flawless = List.filled_by(1941, round => "{round + 3}").join("-")
  expect read_fragment("quilt=1&from=Eve&guesses={flawless}") is :challenge(_)
  expect read_fragment("quilt=1&from=Eve&guesses={flawless}-0-0-0") == :damaged
}

test "another fragment isn't a link" {
  expect read_fragment(each("", "top", "quilt", "a=b")) == :no_link
}
