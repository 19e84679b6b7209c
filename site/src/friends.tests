import ./helpers { ann }

test "a name is 1 to 20 characters once it's trimmed" {
  expect name_from(" Ann ") == "Ann" and name_from("\u{a0}A\u{3000}") == "A"
  expect name_from(each("", "   ", "\u{a0}\t")) is none
  letter = each("a", "ë", "🧵")
  expect name_from(" {letter.repeat(20)} ") == letter.repeat(20)
  expect name_from(letter.repeat(21)) is none
}

test "a friend's game is sound only if it was played to its end" {
  expect ann.is_sound() and not Friend { ..ann, name: "" }.is_sound()
  touches: List<Size> = each(List<Size>(), [3, 4, 5], [3, 9, 0, 0], [0, 0, 0, 6])
  expect not Friend { ..ann, touches }.is_sound()
}
