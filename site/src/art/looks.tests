import ../rules/samples { timetabled }

test "no two people in a class have the same hairstyle" {
  for number in 1..=12 {
    roll = timetabled(number).roll()
    styles = List.filled_by(roll.size(), seat => Looks.of(roll, seat).hairstyle)
    expect Set.of(styles).size == roll.size()
  }
}
