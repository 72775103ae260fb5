import system { FakeEnv }

test "right answers aren't called wrong, whether or not the day pays"
    with Env = FakeEnv { arguments: [each("0", "1", "5")], trusts_arguments: true } {
  expect main() == 0
}
