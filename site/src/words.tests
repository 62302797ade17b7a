import ./hall { Hall }

test "no two scraps in a hall have the same name" {
  for hall in Hall.all {
    names = List.filled_by(hall.scraps().size, number => scrap_name(number))
    expect Set.of(names).size == names.size
  }
}
