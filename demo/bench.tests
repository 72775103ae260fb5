import system { FakeEnv }

test "a day on which the ads should stay off isn't called wrong"
    with Env = FakeEnv { arguments: ["0"] } {
  expect main() == 0
}
