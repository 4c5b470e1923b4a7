fn large(bytes: Size) -> Share { Share { bytes } }
fn small(bytes: Size) -> Share { Share { bytes, is_small: true } }

test "a holder who is alone can have more than the capacity, and then nobody else gets any" {
  var budget = Budget.new(80)
  expect budget.resize(1, large(50)) and budget.resize(1, large(500))
  expect not budget.resize(2, large(1))
  expect budget.resize(1, large(0)) and budget.resize(2, large(500))
}

test "large shares leave room for smaller ones" {
  var budget = Budget.new(80)
  expect budget.resize(1, large(40))
    and not budget.resize(2, large(31))
    and budget.resize(2, large(30))
  expect not budget.resize(3, large(6)) and budget.resize(3, large(5))
}

test "a share can always shrink, and freeing it twice frees no more" {
  var budget = Budget.new(80)
  expect budget.resize(1, large(40)) and budget.resize(2, large(30)) and budget.resize(3, large(5))
  expect budget.resize(1, large(39))
  expect budget.resize(2, large(0)) and budget.resize(2, large(0))
  expect budget.large == 44 and budget.shares.keys().sorted() == [1, 3]
}

test "the reserve is only for small shares, and they don't keep a large one from being alone" {
  var budget = Budget.new(80, reserve: 10)
  expect budget.resize(1, small(4)) and budget.resize(2, large(500))
  expect not budget.resize(3, large(1)) and budget.resize(3, small(6))
  expect not budget.resize(4, small(1)) and budget.resize(2, large(600))
}

test "small shares overflow into the capacity, and leave it once the reserve has room again" {
  var budget = Budget.new(80, reserve: 10)
  expect budget.resize(1, small(10)) and budget.resize(2, small(10))
  expect not budget.resize(3, large(61)) and budget.resize(3, large(60))
  expect budget.resize(1, small(0)) and budget.resize(3, large(500))
}
