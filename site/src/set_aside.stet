// Where a player's own board waits once a friend's has taken its place. It holds only one.
import json { Json }
import ./changes { changes, is_same_board }
import ./design { Design }

// `last_friends_board` is the last one that went on the line, as it came in its link.
pub data SetAside { board: Design? = none, last_friends_board: Design? = none }
pub SetAside is Json { last_friends_board as "last_taken" }

// Decides what stays set aside when a friend's board takes the place of `replaced`.
pub fn SetAside.make_way(edit self, replaced: Design, friends_board: Design) {
  claim @last_friends_board == friends_board

  // A board of the player's own that's replaced is set aside exactly as it was. Otherwise an
  // earlier one stays.
  spec is_own_replaced = not is_same_board(friends_board, replaced)
    and if old @last_friends_board is some(earlier) { not is_same_board(earlier, replaced) }
  claim if is_own_replaced { identical(@board, some(replaced)) }
  claim if not is_own_replaced and old @board is not none { identical(@board, old @board) }

  // A board that's set aside never makes way for one that's only a friend's, with no change to
  // list.
  claim if old @board is not none and not identical(@board, old @board) {
    not changes(friends_board, replaced).is_empty()
      and if old @last_friends_board is some(earlier) { not changes(earlier, replaced).is_empty() }
  }

  // Nobody whose board is replaced is left with nothing to go back to.
  claim if old @board is none {
    @board == if replaced == friends_board { none } else { some(replaced) }
  }

  is_worth_keeping = if @board is none {
    // There's nothing to lose, so any difference will do, even in a spring that can't be seen.
    replaced != friends_board
  } else {
    // Keeping it loses the board that's here, so it has to differ from both friends' boards in a
    // way that the player can see.
    not is_same_board(friends_board, replaced)
      and not (@last_friends_board is some(earlier) and is_same_board(earlier, replaced))
  }

  if is_worth_keeping { @board = replaced }
  @last_friends_board = friends_board
}
