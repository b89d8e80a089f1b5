// Steps that the hints for several kinds of goal have in common.
import ./board { Board }
import ./descriptors { Holder }
import ./orders { End, Number, Order, filler, writing_end }

// Returns a step toward the process's reading `to_go` more bytes through this number, and then end
// of input. If too few are queued, a writing end has to be open.
pub fn toward_end_of_input(process: Str, number: Number, to_go: Int, board: Board) -> Order {
  pipe = board.end_used(process, number).pipe
  queued = board.pipes[pipe].queued.size
  if to_go > 0 and queued == 0 {
    writer = board.ends.holders(writing_end(pipe))[0]
    return orders.write(writer.process, writer.number, filler(to_go))
  }

  if to_go == 0 and board.ends.is_open(writing_end(pipe)) {
    writer = first_ready(writing_end(pipe), board)
    return orders.close(writer.process, writer.number)
  }

  orders.read(process, number, max(queued, 1))
}

// Returns a copy of an open end. Prefers one whose process can act without being interrupted.
pub fn first_ready(end: End, board: Board) -> Holder {
  holders = board.ends.holders(end)
  holders.first_where(holder => board.blocked_call(holder.process) is none) else holders[0]
}
