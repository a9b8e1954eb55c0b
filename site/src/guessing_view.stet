// The versions, lined up for everyone to study.
import ../../src/overview { Board }
import ./lineup_view { LineupCard }

pub view Guessing(board: Board) {
  <LineupCard texts={board.texts}/>
}
