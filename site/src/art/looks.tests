import ../rules/term

test "no two people in a class have the same hairstyle" {
  for period in term.periods {
    roll = period.lesson.roll()
    styles = List.filled_by(roll.size(), seat => Looks.of(roll, seat).hairstyle)
    expect Set.of(styles).size == roll.size()
  }
}
