import ./test_helpers/playing { fresh, play_to }
import ./test_helpers/samples { spit_bridge }

fn kinds(board: Board, line: Timeline) -> List<Kind> {
  board.notices(line).map(notice => notice.kind)
}

test "a refusal hides a step's list but not its rings, and outlasts the tick that ends those" {
  var line = fresh(), board = Board()
  play_to(edit line, 1)
  line.act(:cut(spit_bridge))
  board.note(:jump(:step))
  board.note(:refusal("No."))
  expect kinds(board, line) == [:refusal] and board.changes(line).size == 1

  var touched = copy board
  touched.note(each(Occasion.touch, :new_tool))
  expect kinds(touched, line) == [:change]

  board.note(:tick)
  expect kinds(board, line) == [:refusal] and board.changes(line).is_empty()
  board.note(each(Occasion.new_chart, :jump(:plain)))
  expect kinds(board, line).is_empty()
}
