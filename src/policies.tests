fn policy_of(prefixes: [Prefix]) -> Policy {
  Policy { rules: prefixes.map(prefix => Rule { prefix, keep_last: 1 }) }
}

test "a name falls under its longest prefix, byte for byte" {
  policy = policy_of(["orders-", "orders-eu-", "o", "é"])
  expect policy.position_for("orders-eu-1") == some(1)
  expect policy.position_for("orders-eu") == some(0) and policy.position_for("orders-") == some(0)
  expect policy.position_for("orders") == some(2)
  for name in ["Orders-1", "my orders-1", "e\u{301}", "è"] {
    expect policy.position_for(name) is none
  }

  expect policy_of(["a", ""]).position_for("b") == some(1)
}

test "a file is old enough from the moment that its seconds have passed" {
  (rule, then) = (Rule { prefix: "", keep_last: 1, keep_seconds: 5 }, Moment.epoch())
  expect rule.is_old_enough(then, then + 5s) and not rule.is_old_enough(then, then + 4999ms)
  expect not rule.is_old_enough(then + 1h, then)
  expect Rule { ..rule, keep_seconds: 0 }.is_old_enough(then + 1h, then)
}
