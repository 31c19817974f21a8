// Where a player's own board waits once a friend's has taken its place. It holds only one.
import json { Json }
import ./changes { changes, is_same_board }
import ./design { Design }

// `last_friends_board` is the last one that went on the line, as it came in its link.
pub data SetAside { board: Design? = none, last_friends_board: Design? = none }
pub SetAside is Json { last_friends_board as "last_taken" }

pub fn SetAside.make_way(edit self, on_line: Design, friends_board: Design) {
  claim @last_friends_board == friends_board

  // A board of the player's own that's replaced is set aside exactly as it was. Otherwise an
  // earlier one stays.
  spec is_own_replaced = not is_same_board(friends_board, on_line)
    and if old @last_friends_board is some(earlier) { not is_same_board(earlier, on_line) }
  claim if is_own_replaced { identical(@board, some(on_line)) }
  claim if not is_own_replaced and old @board is not none { identical(@board, old @board) }

  // A board that's set aside never makes way for one that's only a friend's, with no change to
  // list.
  claim if old @board is not none and not identical(@board, old @board) {
    not changes(friends_board, on_line).is_empty()
      and if old @last_friends_board is some(earlier) { not changes(earlier, on_line).is_empty() }
  }

  // Nobody whose board is replaced is left with nothing to go back to.
  claim if old @board is none {
    @board == if on_line == friends_board { none } else { some(on_line) }
  }

  is_friends_board = is_same_board(friends_board, on_line)
    or (@last_friends_board is some(earlier) and is_same_board(earlier, on_line))
  if on_line != friends_board and (@board is none or not is_friends_board) { @board = on_line }
  @last_friends_board = friends_board
}
