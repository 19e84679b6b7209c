test "no two babies share a name, and each is born after the last" (seed: u32) {
  family = Family(seed)
  expect Set.of(List.filled_by(130, number => family.name(number))).size == 130
  for number in 1..130 { expect family.year(number) > family.year(number - 1) }
}
