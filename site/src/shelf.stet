// Where a player's own board waits once a friend's has taken its place. It holds only one.
import json { Json }
import ./changes { changes, is_same_board }
import ./design { Design }

// `last_taken` is the last friend's board that was taken, as it came in its link.
pub data Shelf { board: Design? = none, last_taken: Design? = none }
pub Shelf is Json

pub fn Shelf.make_way(edit self, on_line: Design, taken: Design) {
  claim @last_taken == taken

  // A board of the player's own that's replaced is set aside exactly as it was. Otherwise an
  // earlier one stays.
  spec is_own_replaced = not is_same_board(taken, on_line)
    and if old @last_taken is some(friends) { not is_same_board(friends, on_line) }
  claim if is_own_replaced { identical(@board, some(on_line)) }
  claim if not is_own_replaced and old @board is not none { identical(@board, old @board) }

  // A board that's set aside never makes way for one that's only a friend's, with no change to
  // list.
  claim if old @board is not none and not identical(@board, old @board) {
    not changes(taken, on_line).is_empty()
      and if old @last_taken is some(friends) { not changes(friends, on_line).is_empty() }
  }

  // Nobody whose board is replaced is left with nothing to go back to.
  claim if old @board is none {
    @board == if on_line == taken { none } else { some(on_line) }
  }

  is_friends = is_same_board(taken, on_line)
    or (@last_taken is some(earlier) and is_same_board(earlier, on_line))
  if on_line != taken and (@board is none or not is_friends) { @board = on_line }
  @last_taken = taken
}
