import ./shapes { Shape }

test "the pressures drive just the flow that was asked for out of every room" {
  bag = Envelope(each(Shape.octopus, Shape.heart).pattern())
  wanted = bag.rooms.map(cell => F64(cell % 7) - 2.5)
  var pressures = List.filled(cell_count, 0.0)
  for number, pressure in Solver(bag).solve(wanted) { pressures[bag.rooms[number]] = pressure }

  var outflows = List.filled(cell_count, 0.0)
  for passage in bag.passages {
    if passage.to is some(to) {
      outflows[passage.from] += pressures[passage.from] - pressures[to]
      outflows[to] -= pressures[passage.from] - pressures[to]
    } else if is_mouth(passage.from) {
      outflows[passage.from] += pressures[passage.from]
    }
  }

  for number, cell in bag.rooms { expect (outflows[cell] - wanted[number]).abs() < 1e-8 }
}
