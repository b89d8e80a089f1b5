// Generated orders, for tests that play at random.
import random
import ./board { Board }
import ./orders { Order }

// Sizes reach well past the capacity of a fake pipe.
pub type Amount = Int where 1 <= it <= 200

pub type Action =
  | transfer(Amount)
  | transfer_a_little
  | close
  | exit
  | pipe
  | fork(child: u8)
  | dup2(to: u8)

pub data Move { process: u8, end: u8, action: Action }

// Exits far less often than a generated move does, so that a lesson goes on for longer.
pub fn draw(edit rng: random.Rng) -> Move {
  action: Action = match rng.below(48) {
    0 => :exit
    1..=10 => :close
    11..=20 => :transfer_a_little
    21 => :pipe
    22..=25 => :dup2(u8(rng.below(256)))
    26..=28 => :fork(u8(rng.below(256)))
    else => :transfer(rng.between(1, 200))
  }

  Move { process: u8(rng.below(256)), end: u8(rng.below(256)), action }
}

const bystanders: List<Text> = ["a", "kid", "job", "xargs", "longest", "quit", "pipe"]

// Returns an order that the board allows, or none once every process has exited.
pub fn Move.order(self, board: Board, children: [Text] = bystanders) -> Order? {
  alive = board.processes.filter(process => not process.has_exited)
  if alive.is_empty() { return none }
  name = alive[Int(@process) % alive.size].name
  if board.blocked_call(name) is not none { return orders.interrupt(name) }
  making: Order? = match @action {
    :pipe => orders.make_pipe(name)
    :fork(child) => orders.fork(name, children[Int(child) % children.size])
    else => none
  }

  if making is some(order) and board.refusal(order) is none { return order }
  ends = board.ends.held_by(name)
  if ends.is_empty() { return orders.exit(name) }
  (number, end) = ends[Int(@end) % ends.size]
  size = match @action {
    :transfer(amount) => amount
    :transfer_a_little | :pipe | :fork(_) => 3
    :close => return orders.close(name, number)
    :exit => return orders.exit(name)

    // Most copies go to a low number, where they're likely to replace something.
    :dup2(to) => return orders.dup2(name, number, Int(to) % if to < 192 { 8 } else { 64 })
  }

  match end.side {
    :reading => orders.read(name, number, size)
    :writing => orders.write(name, number, orders.filler(size))
  }
}
