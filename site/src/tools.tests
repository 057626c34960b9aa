import ./samples { a, b, board_from, mark, ruled_in, ruled_out, struck }

const first_square = Target.square(Cell { week: 0, position: 1 })

test "an empty hand picks up a square's record, and is refused anywhere else" {
  hand = Hand { tool: each(Tool.place, :pencil, :strike), held: none }
  board = board_from("A", [ruled_in(b, 0)])
  expect effect_of(:click, hand, first_square, board, false) == :toggle_held(a)
  expect effect_of(:click, hand, first_square, Board(), false) == :refuse(:empty_hand)
  expect effect_of(:click, hand, :tray(0, :ins), board, false) == :refuse(:empty_hand)
  expect effect_of(:drop, hand, first_square, board, false) == :nothing
}

test "on a restored chart, a click picks up a record, and nothing else does anything" (
  gesture: Gesture,
  hand: Hand,
) {
  expected: Effect = if gesture == :click { :toggle_held(a) } else { :nothing }
  expect effect_of(gesture, hand, first_square, board_from("AB AB AB BC CB CD"), true) == expected
}

test "a note that's both struck and Out is refused for its strike" {
  board = board_from("", [ruled_out(a, 0), struck(a, 0, 1)])
  expect pencilling(mark(a, 0, 1), board) == :refuse(:note_on_strike(mark(a, 0, 1)))
}
