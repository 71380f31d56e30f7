test "a request reads back, and isn't taken for a notice" (request: Request) {
  expect read_request(request.encode()) == request
  expect request.encode().size <= max_size
  expect read_notice(request.encode()) is none
}

test "a notice reads back, and isn't taken for a request" (notice: Notice) {
  expect read_notice(notice.encode()) == notice
  expect read_request(notice.encode()) is none
}

test "any datagram can be read without a panic" (request: Request, notice: Notice, size: u8) {
  _ = read_request(request.encode().first_items(Int(size)))
  _ = read_notice(notice.encode().first_items(Int(size)))
}

test "a copy's number takes four bytes, until it outgrows them" {
  (number, size) = each((0, 4), (0xffff_fffe, 4), (0xffff_ffff, 12), ((1 << 56) - 1, 12))
  notice =
    each(Notice.numbered_plain(7, number, "wx ".bytes), :numbered_coded(7, number, [1, 2, 3]))
  expect notice.encode().size == 5 + size + 3 and read_notice(notice.encode()) == notice
}
