test "a request names just the return that was asked for, whatever its id" (id: Id) {
  expect requested("brake-withdraw-1", request_file(id)) == id
}
