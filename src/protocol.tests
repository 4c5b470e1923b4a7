test "a plan's pieces are small, and make up its line whatever its tasks are called" {
  name: Name = each("a", "ceilings", `"ceilings":[`, `\"ceilings":[]`)
  count = each(0, 1, 5000)
  event = Event.plan(Planning {
    result: :found,
    priorities: [name],
    ceilings: Frozen.of(List.filled_by(count, at => Ceiling {
      resource: "r{at}",
      task: Frozen.of(name),
    })),
    exact: true,
  })

  var pieces = List<Text>()
  event.write(piece => pieces.push(piece))
  expect pieces.join("") == event.line()
  expect pieces.all(piece => piece.size < 2 * write_piece_size)
}

test "a plan's line is the same in pieces, whichever fields it has" (planning: Planning) {
  event = Event.plan(planning)
  var line = ""
  event.write(piece => line.add(piece))
  expect line == event.line()
}
