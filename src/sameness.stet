// Says when two descriptors are for the same channel, as far as /proc can tell.
import ./sample { Descriptor, Identity, Kind }

// What a channel is known by. Two descriptors with equal keys are taken for one channel.
pub type ChannelKey =
  | identity(Identity)
  | serial(Kind, Identity, serial: Int)
  | descriptor(Descriptor)

// Shows which of one sample's descriptors are copies.
pub fn key_in_sample(descriptor: Descriptor) -> ChannelKey {
  if descriptor.kind.is_distinct { return :identity(descriptor.identity) }
  serial = descriptor.serial else return :descriptor(descriptor)
  :serial(descriptor.kind, descriptor.identity, serial)
}

// Follows a channel from sample to sample. A serial is reused too soon for that, so what can't be
// traced by its identity has to keep its number.
pub fn key_over_time(descriptor: Descriptor) -> ChannelKey {
  if descriptor.kind.is_traceable {
    :identity(descriptor.identity)
  } else {
    :descriptor(descriptor)
  }
}
