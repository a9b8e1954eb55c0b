// The versions, lined up for everyone to study.
import ../../src/overview { Board }

pub view Guessing(board: Board) {
  for version, text in board.texts key version { <p class="card manuscript">{text}</p> }
}
