test "a merge skips the numbers that are known or repeated, and keeps the order of arrival" {
  var log = PaymentLog()
  log.add(3)
  expect log.merge([]) == 0
  expect log.merge([1, 3, 1, 2]) == 2
  expect log.numbers_between(0, 3) == [3, 1, 2]
  expect log.numbers_between(1, 2) == [1]
}
