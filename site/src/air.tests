// Cell 0 is cold, cell 1 is warm, and no other is inside.
fn two_cells() -> Air {
  var cells: List<Size?> = List.filled(cell_count, none)
  cells[0] = 2_400_000
  cells[1] = 1_800_000
  Air(cells)
}

test "air that moves between cells neither enters nor leaves" {
  var air = two_cells()
  air.pass(Passage { from: 0, to: 1 }, 500)
  air.pass(Passage { from: 0, to: 1 }, -200)
  expect air.weights[..2] == [2_399_700, 1_800_300]
  expect (air.at_first, air.entered, air.left) == (4_200_000, 0, 0)
}

test "an opening counts each direction separately" {
  var air = two_cells()
  air.pass(Passage { from: 1, to: none }, 500)
  air.pass(Passage { from: 1, to: none }, -200)
  expect (air.weights[1], air.entered, air.left) == (1_799_700, 200, 500)
}

test "a cell gives no more than it holds" {
  var air = two_cells()
  air.pass(Passage { from: 0, to: 1 }, -9_000_000)
  expect air.weights[..2] == [4_200_000, 0]
}

test "sewing lets cold air in, and cutting lets warm air out" {
  var air = two_cells()
  expect air.warmth(1) == 0.25
  air.refit(2, true)
  air.refit(1, false)
  expect (air.entered, air.left) == (2_400_000, 1_800_000)
  expect air.lightness(1) == 0 and air.lightness(2) == 0
}
