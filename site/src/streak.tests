import ./contest { Standing }

// A redrawing begins the count again, as a launch does.
type Deed = hover(is_player: Bool, length: Length) | slip(Length) | land(Length) | redraw

table Length | steps: Int {
  moment     | 1
  half       | 180
  whole      | 360
}

test "the count agrees with a record of when each of the player's hovers began" (
  deeds: List<Deed>,
) {
  var game = Contest(), streak = Streak(Contest())
  var now = 0, count_began = 0, hover_began = 0, scored_from = List<Int>()
  for deed in deeds {
    (standing, is_player, steps) = match deed {
      :hover(is_own, length) => (Standing.hovering, is_own, length.steps)
      :slip(length) | :land(length) => (Standing.low, true, length.steps)
      :redraw => (Standing.low, true, 0)
    }

    for _ in 0..steps {
      before = copy game
      if game.held == 0 { hover_began = now }
      game.step(standing, is_player)
      streak.step(before, game, deed is :land(_))
      now += 1
      if game.score > before.score { scored_from.push(hover_began) }
    }

    if deed == :redraw { streak = Streak(game) }
    if deed is :land(_) | :redraw { count_began = now }
    expect streak.hovers == scored_from.count(began => began >= count_began)
  }
}
