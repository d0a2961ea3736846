test "addresses are read in the kernel's byte order" {
  expect parse_endpoint("0100007F:1B58") == addr.parse_endpoint("127.0.0.1:7000")
  expect parse_endpoint("B80D0120000000000000000001000000:0050")
    == addr.parse_endpoint("[2001:db8::1]:80")
  expect parse_endpoint("0000000000000000FFFF00000700000A:0050")
    == addr.parse_endpoint("10.0.0.7:80")
  expect parse_endpoint(each("", "7F:1B58", "0100007F", "0100007F:10000")) is none
}

test "a Unix socket's name is optional, and may have spaces" {
  row = "000000004eb1ebff: 00000003 00000000 00000000 0001 03  7303"
  expect parse_row(:unix, row) == (7303, :unix(""))
  expect parse_row(:unix, "{row} /run/crane 7") == (7303, :unix("/run/crane 7"))
}

test "a heading isn't a row" {
  expect parse_row(:unix, "Num       RefCount Protocol Flags    Type St Inode Path") is none
  expect parse_row(:tcp, "  sl  local_address rem_address   st tx_queue rx_queue tr a b c d")
    is none
}

test "no line panics" (source: SocketTable, line: Text) { _ = parse_row(source, line) }
