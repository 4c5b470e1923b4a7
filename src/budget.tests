test "a holder who is alone can have more than the capacity, and then nobody else gets any" {
  var budget = Budget.new(80)
  expect budget.resize(1, 50) and budget.resize(1, 500)
  expect not budget.resize(2, 1)
  expect budget.resize(1, 0) and budget.resize(2, 500)
}

test "large shares leave room for small ones" {
  var budget = Budget.new(80)
  expect budget.resize(1, 40) and not budget.resize(2, 31) and budget.resize(2, 30)
  expect not budget.resize(3, 6) and budget.resize(3, 5)
}

test "a share can always shrink, and freeing it twice frees no more" {
  var budget = Budget.new(80)
  expect budget.resize(1, 40) and budget.resize(2, 30) and budget.resize(3, 5)
  expect budget.resize(1, 39)
  expect budget.resize(2, 0) and budget.resize(2, 0)
  expect budget.used == 44 and budget.shares.keys().sorted() == [1, 3]
}
