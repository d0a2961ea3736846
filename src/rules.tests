import ./sample { Device, Identity, InternetSocket, SocketState }

// The socket is from 0.0.0.1:10 to 0.0.0.2:20.
fn forgotten_tcp(state: SocketState) -> Traits {
  local = Endpoint { address: :v4(1), port: 10 }
  peer = Endpoint { address: :v4(2), port: 20 }
  var sample = Sample { descriptors: Map(), entries: [], sockets: Map(), mounted: Set() }
  sample.sockets[7] = :internet(InternetSocket { protocol: :tcp, state, local, peer, waiting: 0 })
  identity = Identity { device: Device { major: 0, minor: 12 }, inode: 7 }
  own = Descriptor { number: 5, identity, kind: :socket }
  traits_of(sample, :forgotten(own, :unregistered), own) else panic("a socket has a kind")
}

const any_tcp = Rule { line: 1, count: none, sort: :forgotten, kind: :tcp }

test "a rule matches only its own sort and kind" {
  (sort, kind) = (each(Sort.all), each(ObjectKind.all))
  expect Rule { ..any_tcp, sort, kind }.matches(forgotten_tcp(:connected))
    == (sort is :forgotten and kind is :tcp)
}

test "each part of an end that a rule gives has to agree" {
  address: Addr? = each(none, :v4(1), :v4(2), :v6(0, 1))
  port: u16? = each(none, 10, 20)
  pattern = Pattern { address, port }
  traits = forgotten_tcp(:connected)
  expect Rule { ..any_tcp, local: pattern }.matches(traits)
    == (address is none | some(:v4(1)) and port is none | some(10))
  expect Rule { ..any_tcp, peer: pattern }.matches(traits)
    == (address is none | some(:v4(2)) and port is none | some(20))
}

test "a listening or unconnected socket has a local end, but no peer" {
  state = each(SocketState.all)
  expect Rule { ..any_tcp, local: Pattern {} }.matches(forgotten_tcp(state))
  expect Rule { ..any_tcp, peer: Pattern {} }.matches(forgotten_tcp(state))
    == (state is :connecting | :connected | :peer_closed | :closing)
}
