// Changes one number in a saved value. It follows "The binary format" in `stet doc BYTES`.

// Where a number is written. A list of small ids is packed into bytes, with one for each.
pub data Spot { from: Size, to: Size, value: Int, is_packed: Bool = false }

// Finds every integer, and every packed byte that isn't a letter of some name.
pub fn numbers_in(body: [u8]) -> List<Spot> {
  var found = List<Spot>(), at: Size = 0
  while at < body.size {
    from = at
    (kind, number) = read_head(body, edit at)
    match kind {
      0 => found.push(Spot { from, to: at, value: number })
      1 => found.push(Spot { from, to: at, value: -1 - number })
      2 => for _ in 0..number {
        if not body[at].is_letter() {
          found.push(Spot { from: at, to: at + 1, value: body[at], is_packed: true })
        }

        at += 1
      }
      4 => at += 2 * number  // a record's names
      5 => {
        (_, names) = read_head(body, edit at)
        at += 2 * names
      }
      6 => at += 2  // a case's name
      7 if number != 0 => panic("wider packing isn't handled")
      else => {}
    }
  }

  found
}

// Returns a value's kind and its number. Only the dice are too large for an Int, and they wrap.
fn read_head(body: [u8], edit at: Size) -> (Int, Int) {
  (kind, small) = (Int(body[at]) / 32, Int(body[at]) % 32)
  at += 1
  if small < 24 { return (kind, small) }

  var number = 0
  for byte in reverse body[at..at + small - 23] { number = number *% 256 +% Int(byte) }
  at += small - 23
  (kind, number)
}

// A packed byte keeps just the value's low bits.
pub fn with_number(body: [u8], spot: Spot, value: Int) -> List<u8> {
  written: List<u8> = if spot.is_packed { [u8.wrap(value)] } else { write_number(value) }
  concat([body[..spot.from], written, body[spot.to..]])
}

fn write_number(value: Int) -> List<u8> {
  (kind, number) = if value < 0 { (32, -1 - value) } else { (0, value) }
  if number < 24 { return [u8(kind + number)] }

  var digits = copy u64(number).le_bytes()[..]
  while digits.last() == 0 { _ = digits.pop() }
  concat([[u8(kind + 23 + digits.size)], digits])
}
