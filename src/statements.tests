test "each side believes its own statements and the shared ones" {
  expect Believers.all.filter(who => is_believed(who, :downward)) == [:down, :both]
  expect Believers.all.filter(who => is_believed(who, :upward)) == [:up, :both]
}
