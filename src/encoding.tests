import system

test "each encoding gives the same text" {
  expect decode("aüb") == "aüb"
  expect decode([0xef, 0xbb, 0xbf, 'a', 0xc3, 0xbc, 'b']) == "aüb"
  expect decode(['a', 0xfc, 'b']) == "aüb"
  expect decode([0xfc, 0xc3, 0xbc]) == "üü"
  expect decode([0xff, 0xfe, 'a', 0, 0xfc, 0, 'b', 0]) == "aüb"
  expect decode([0xfe, 0xff, 0, 'a', 0, 0xfc, 0, 'b']) == "aüb"
  expect decode(['a', 0, 0xfc, 0, 'b', 0]) == "aüb"
  expect decode([0, 'a', 0, 0xfc, 0, 'b']) == "aüb"
}

test "any bytes can be decoded and printed on one line" (bytes: List<u8>) {
  expect printable(decode(bytes)).bytes.all(byte => byte >= 32)
}

test "odd characters in a name are spelled out" {
  expect printable(system.decode_file_name(['a', 0xfc, '\n', 0x1b])) == "a<fc><U+000a><U+001b>"
  expect printable("Müller & Co") == "Müller & Co"
}
