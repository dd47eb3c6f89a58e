import codec

test "a file has the usual header, and clips a sample that's too loud" {
  bytes = encode([0.0, 0.5, -1.0, 3.0])
  expect codec.hex(bytes[..20]) == "524946462c00000057415645666d742010000000"
  expect codec.hex(bytes[20..44]) == "0100010044ac000088580100020010006461746108000000"
  expect codec.hex(bytes[44..]) == "000000400180ff7f"
}
