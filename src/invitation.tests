// A code is all that keeps strangers out of a cave, so every one of its characters has to be drawn.
test "each of a code's twelve characters can be any of thirty-one" {
  codes = List.filled_by(2000, _ => new_code().replace("-", ""))
  expect Set.of(codes).size == 2000 and codes.all(code => code.size == 12)
  for position in 0..12 {
    expect Set.of(codes.map(code => code[position])).size == 31
    for other in 0..position {
      expect codes.count(code => code[position] == code[other]) < 200
    }
  }
}
