test "a turn has three tries, each after the agency's wait, and the next turn has three more" {
  now = Clock.monotonic()
  var delivery = Delivery.new(now)
  delivery.keep_quiet_until(now + 5s)
  for is_last in [false, false, true, false, false, true] {
    expect delivery.begin_call(50) == 50 and delivery.next_call_at(now + 1m) is none
    expect delivery.try_again() == not is_last
    expect delivery.next_call_at(now + 1m) == now + if is_last { 1m } else { 5s }
  }
}

test "each part has its own tries, and waits for the next turn if they fail, unless a new batch goes" {
  var delivery = Delivery.new(Clock.monotonic())
  expect delivery.begin_call(50) == 50 and delivery.try_again() and delivery.begin_call(50) == 50
  delivery.go_on(split_into: [3, 2])
  for is_last in [false, false, true] {
    expect delivery.begin_call(50) == 2 and delivery.try_again() == not is_last
  }

  is_settled = each(false, true)
  if is_settled { delivery.begin_batch() }
  expect delivery.begin_call(50) == if is_settled { 50 } else { 2 }
  delivery.go_on()
  expect delivery.is_mid_turn() == not is_settled
}
