import ./grid { cell_at }

test "one warm cell lifts from where it is, and a cold one beside it adds nothing" {
  var cells: List<Size?> = List.filled(cell_count, none)
  cells[cell_at(30, 4)] = 2_399_000
  alone = lift_of(Air(cells))
  expect alone == Lift { total: 1000, moment_across: 5000, moment_up: 99_000 }
  cells[cell_at(31, 4)] = 2_400_000
  expect lift_of(Air(cells)) == alone
}
