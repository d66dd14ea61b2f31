test lets_enter_but_not_list {
  0o755  => false
  0o700  => false
  0o744  => false
  0o1777 => false
  0o355  => true
  0o735  => true
  0o751  => true
}
