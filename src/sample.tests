fn entry_with(events: u32) -> Entry {
  identity = Identity { device: Device { major: 0, minor: 9 }, inode: 1 }
  Entry { registration: Registration { list: 3, number: 4, identity, token: 0 }, events }
}

test "a one-time entry is disarmed once it has no events, whatever its other flags" {
  expect entry_with(each(0x4000_0000, 0xc000_0000, 0x6000_0000)).is_disarmed()
  expect not entry_with(each(0x4000_0019, 0x4000_0018, 0x19, 0x8000_0019)).is_disarmed()
}

test "only an entry that asks to read wants input" {
  kind = each(Kind.all)
  expect entry_with(each(0x19, 0x59, 0xc000_001d)).wants_input(kind)
  expect not entry_with(each(0x18, 0x1c, 0x2018, 0x4000_0000)).wants_input(kind)
  expect entry_with(0x58).wants_input(kind) == (kind is not :list | :eventfd | :timerfd | :signalfd)
}
