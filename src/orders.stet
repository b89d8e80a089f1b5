// What a student can order a process to do.
import ./pipe { Count, Side }

// Pipes are numbered from 0, and shown to the student as a, b, c and so on.
pub type PipeIndex = Size

pub const max_pipes = 26
pub type PipeCount = Int where 0 <= it <= max_pipes

// Processes that have exited count too.
pub const max_processes = 8

pub fn is_process_name(name: Str) -> Bool {
  1 <= name.size <= 7 and name.bytes.all(letter => letter is 'a'..='z')
}

pub fn pipe_name(pipe: PipeIndex) -> Text { "pipe {Char('a' + u8(pipe))}" }

// A number of bytes may be typed with commas, as the tutor prints it.
pub fn parse_number(word: Str) -> Int? { word.replace(",", "").to_int() }

pub data End { pipe: PipeIndex, side: Side }

pub fn reading_end(pipe: PipeIndex) -> End { End { pipe, side: :reading } }

pub fn writing_end(pipe: PipeIndex) -> End { End { pipe, side: :writing } }

// Each process has its own numbers for its ends, which are its file descriptors.
pub const number_count = 64
pub type Number = Int where 0 <= it < number_count

// The first processes all have an end under the number that pipe() would have given their parent.
pub fn End.first_number(self) -> Int { 3 + 2 * @pipe + Int(@side) }

// Returns the ends in the order of their first numbers.
pub fn all_ends(pipe_count: Int) -> List<End> {
  claim every end: End { result.has(end) == (end.pipe < pipe_count) }

  var ends = List<End>()
  for pipe in 0..pipe_count {
    for side in Side.all { ends.push(End { pipe, side }) }
  }

  ends
}

// The bytes of a write are a pattern that repeats, so a write of any size takes little memory.
pub data Payload { pattern: Text, size: Count } where pattern.size > 0

pub fn text_payload(text: Str) -> Payload { Payload { pattern: text, size: text.size } }

pub fn filler(size: Count) -> Payload { Payload { pattern: "0123456789", size } }

// Returns the bytes to offer a pipe next, beginning at `from`. Linux lays a write out in pages by
// its total size, so only whole pipefuls are left off, and never any byte that could have fitted.
pub fn Payload.piece(self, from: Int, capacity: Count) -> List<u8> {
  claim min(@size - from, capacity) <= result.size <= @size - from
  claim result.size % capacity == (@size - from) % capacity and result.size < 2 * capacity

  left = @size - from
  List.filled_by(min(left, capacity + left % capacity), i => @pattern[(from + i) % @pattern.size])
}

// These are the calls that can block.
pub type Transfer = read(Count) | write(Payload)

pub table Transfer.side(self) -> Side {
  :read(_)  => :reading
  :write(_) => :writing
}

pub type Call =
  | transfer(Number, Transfer)
  | close(Number)
  | exit
  | interrupt  // gives up a blocked call, as a signal would make it
  | pipe
  | fork(child: Text)
  | dup2(from: Number, to: Number)

pub data Order { process: Text, call: Call }

pub fn read(process: Str, number: Number, count: Count) -> Order {
  Order { process, call: :transfer(number, :read(count)) }
}

pub fn write(process: Str, number: Number, payload: Payload) -> Order {
  Order { process, call: :transfer(number, :write(payload)) }
}

pub fn close(process: Str, number: Number) -> Order { Order { process, call: :close(number) } }

pub fn exit(process: Str) -> Order { Order { process, call: :exit } }

pub fn interrupt(process: Str) -> Order { Order { process, call: :interrupt } }

pub fn make_pipe(process: Str) -> Order { Order { process, call: :pipe } }

pub fn fork(process: Str, child: Str) -> Order { Order { process, call: :fork(child) } }

pub fn dup2(process: Str, from: Number, to: Number) -> Order {
  Order { process, call: :dup2(from, to) }
}

expect all_ends(2).map(end => end.first_number()) == [3, 4, 5, 6]
expect filler(13).piece(8, 100) == "89012".bytes
expect filler(Int.max_value()).piece(1, 2) == "12".bytes
expect filler(100).piece(1, 4) == "1234567".bytes
