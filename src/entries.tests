import ./helpers { bytes_of }

fn written(plain: u64, rise: u64, span: u64, width: u64, count: u64) -> List<u8> {
  bytes_of(Entry { plain, shape: Shape { rise, span, width }, count })
}

test written {
  0, 2, 1, 0, 1   => [0x02]
  93, 1, 1, 1, 1  => [0xdf]
  94, 2, 1, 0, 1  => [0x01, 0x02]
  5, 40, 2, 3, 1  => [0x07, 0x7f, 0x67, 0x80, 0xe3]
  5, 1, 1, 33, 1  => [0x87, 0xff, 0xe1]
  0, 2, 1, 0, 3   => [0x02, 0x02, 0x02]
  0, 2, 1, 0, 13  => [0xe0, 0, 2, 1, 0, 13]
  0, 1, 2, 0, 1   => [0x60, 1, 2, 0]
  752, 2, 1, 0, 1 => [0xe0, 0xf0, 0x05, 2, 1, 0, 1]
}

test "an entry is read as it was written, and a short one's codes add up to its rounds" {
  numbers: List<u64> = [0, 1, 2, 3, 4, 5, 32, 33, 34, 93, 94, 248, 249, 751, 752, u64.max_value()]
  plain = each(numbers)
  for rise in numbers {
    for span in numbers {
      for width in numbers {
        entry = Entry { plain, shape: Shape { rise, span, width } }
        if entry.shape == plain_shape { continue }
        bytes = bytes_of(entry)
        var at = 0
        expect read_entry(bytes + [0x02], edit at) == entry and at == bytes.size
        expect bytes.any(is_long) != entry.is_short()
        if entry.is_short() {
          expect bytes.sum(code => u64(rounds_of(code))) == entry.end(0)
        }
      }
    }
  }
}

test "any bytes can be read, and an entry takes at least one" (bytes: List<u8>) {
  var at = 0
  if read_entry(bytes, edit at) is not none { expect 0 < at <= bytes.size }
}
