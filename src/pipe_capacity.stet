// A pipe's capacity depends on the page size and on how many pipes the account has open.
import net

// Fills a new pipe to find out how many bytes it holds, and leaves it empty again.
pub fn measure(reading: net.Conn, writing: net.Conn) -> Int {
  page = List.filled(4096, u8(0))
  var capacity = 0, drained = List<u8>()
  while Net.write_some(writing, page) is :sent(count) and count > 0 { capacity += count }
  while Net.read_some(reading, edit drained, capacity) is :ok(count) and count > 0 {
    drained.clear()
  }

  capacity
}
