const largest = Number.units(Int.max_value())

test "a total, a peak and a trough are missing if any value is" {
  expect total([0.1, 0.2, -1]) == -0.7
  expect extreme(:highest, [-3, -1, -2]) == -1
  expect extreme(:lowest, [3, 1, 2]) == 1

  expect total([1, none, 2]) is none
  expect extreme(each(:highest, :lowest), [1, none, 2]) is none
}

test "a total is too large only if its exact sum is" {
  expect total([largest, 9, -9]) == largest
  expect total([largest, largest, none]) is none
  expect total([largest, 0.000000001]) fails TooLarge {}
  expect total([-5000000000, -5000000000]) fails TooLarge {}
}

test reaches {
  [20, 30], 50                => :yes
  [20, none, 30], 50          => :yes
  [50, -10], 50               => :yes
  [largest, largest], largest => :yes
  [none], 0                   => :yes
  [20, 29.999999999], 50      => :no
  [20, none], 50              => :unknown
  [20, 30], none              => :unknown
}

test ever {
  [:no, :unknown, :yes] => :yes
  [:no, :unknown]       => :unknown
  [:no, :no]            => :no
}

test always {
  [:yes, :unknown, :no] => :no
  [:yes, :unknown]      => :unknown
  [:yes, :yes]          => :yes
}
