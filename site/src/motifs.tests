fn inked(shapes: List<Shape>) -> List<Coat> { [Coat { shapes }] }

test "a print isn't unlike itself, even when it's turned, slid or touched up" {
  stripes = motif(:stripes)
  expect not are_unlike(stripes, stripes)
  expect not are_unlike(stripes, inked([rectangle(0, 24, 120, 12), rectangle(0, 84, 120, 12)]))
  expect not are_unlike(stripes, inked([rectangle(0, 0, 12, 120), rectangle(60, 0, 12, 120)]))
  expect not are_unlike(motif(:dots), inked([:disc((40, 30), 18), :disc((100, 90), 18)]))
  expect not are_unlike(motif(:rings), inked([:disc((72, 48), 41), :disc((72, 48), 31)]))
  expect not are_unlike(
    inked([rectangle(0, 0, 30, 120)]),
    inked([rectangle(0, 0, 12, 120), rectangle(102, 0, 18, 120)]),
  )
  expect are_unlike(stripes, motif(:dots))
}

test "no print could be taken for plain cloth, or hides its dye" {
  for print in Print.all {
    ink = inked_rows(motif(print), :upright).sum(row => Int(row.count_ones()))
    expect spots / 10 <= ink <= spots * 3 / 4
  }
}

test "a ring has a hole" {
  ring = motif(:rings)[0]
  expect ring.covers((60, 24)) and not ring.covers((60, 60)) and not ring.covers((5, 5))
}
