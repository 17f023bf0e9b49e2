import ./dump
import ./snapshot { hex }

fn read(window: [u8]) -> List<u32>? {
  var numbers = Numbers.new()
  if numbers.read('\n', window) { copy numbers.values[..numbers.count] } else { none }
}

test "numbers of every length are read, in either base" (words: List<(u32, u8, Bool)>) {
  var text = "", wanted = List<u32>()
  for (word, shift, is_hex) in words.first_items(300) + [(0xffff_ffff, 0, false)] {
    value = word >> Int(shift % 32)
    wanted.push(value)
    text.add(if is_hex { "{hex(value)} " } else { "{value} " })
  }

  expect read(text) == wanted
}

test "a number with any byte changed is read as the plain parser reads it, or not at all" {
  set_time_limit(120s)
  number = each("7", "0x5", "12345", "123456789", "4294967295", "0xaBcDeF09")
  var numbers = Numbers.new()
  for at in 0..number.size {
    for byte in 0..256 {
      var text = copy number.bytes
      text[at] = u8(byte)
      if is_gap(text[at]) { continue }
      is_read = numbers.read('\n', concat([text, "\n"]))
      expect (if is_read { some(numbers.values[0]) } else { none }) == dump.parse_word(text)
    }
  }
}

test "what's too large, too long or oddly spaced isn't read" {
  expect read(each("4294967296 ", "4300000000 ", "9999999999 ", "0x100000000 ", "0x ")) is none
  expect read(each("00000000001 ", "0x000000001 ", "1   2 ", "1 :2 ", "1", "")) is none
}

test "the gaps are kept, for the caller to judge" {
  var numbers = Numbers.new()
  expect numbers.read(' ', "1 2: 3\r\n4\t5\n")
  expect numbers.gaps[..numbers.count + 1] == [space, space, 0x203a, 0x0a0d, 0xff09, line_feed]
}

test "a window can be full of the shortest numbers" {
  count = each(1, 15, 16, 17, window_bytes / 2 - 1, window_bytes / 2)
  expect read("7 ".repeat(count)) == List.filled(count, u32(7))
}
