test "no two guests share a name, however many there are" {
  expect Set.of(List.filled_by(100, guest_name)).size == 100
}
