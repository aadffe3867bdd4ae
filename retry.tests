test "a retry begins once for any number of requests, and only after one" {
  var retry = Retry.new()
  expect not retry.try_begin(false, 3)
  for _ in 0..each(1, 2) { retry.request() }
  expect retry.try_begin(false, 3) and not retry.try_begin(false, 3)
}

test "each retry lets waiting entries go first, up to its limit" {
  var retry = Retry.new()
  for _ in 0..2 {
    retry.request()
    expect List.filled_by(4, _ => retry.try_begin(true, 3)) == [false, false, false, true]
  }
}
