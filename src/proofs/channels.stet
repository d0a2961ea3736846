// Why `check`, which looks a channel up by its key, agrees with the spec functions, which go
// through the entries.
part of channels

proof fn each_check_is_right(sample: Sample, loops: [Int], named: Set<Int>) {
  claim if nesting.reach(sample, loops) returns reach
      and listeners_in(sample, reach) returns listeners {
    every channel: Descriptor {
      match check(sample, named, reach, listeners, channel) {
        none => not is_unheard(sample, loops, named, channel)
        some(due) => is_unheard(sample, loops, named, channel)
          and due.cause == cause_for(sample, channel)
          and if may_be_certain(sample, loops, channel) {
            due.doubt is none or has_unclear_entry(sample, channel)
          } else {
            due.doubt is not none
          }
      }
    }
  }

  reach = nesting.reach(sample, loops)
  listeners = listeners_in(sample, reach)
  prove every entry in sample.entries {
    every channel: Descriptor {
      (channel_heard_by(sample, entry) == key_in_sample(channel)) == is_for(sample, entry, channel)
    }
  }

  prove every channel: Descriptor {
    listeners.disarmed.has(key_in_sample(channel)) == is_disarmed(sample, channel)
  }

  prove every channel: Descriptor {
    (check(sample, named, reach, listeners, channel) is not none)
      == is_unheard(sample, loops, named, channel)
  }

  prove every channel: Descriptor {
    if check(sample, named, reach, listeners, channel) is some(due)
        and may_be_listened_to(sample, loops, channel) {
      due.doubt is not none
    }
  }

  prove every channel: Descriptor {
    if check(sample, named, reach, listeners, channel) is some(due) and due.doubt is not none {
      may_be_listened_to(sample, loops, channel)
        or not surely_uses_epoll(sample, loops)
        or not is_unmistakable(sample, channel)
        or listeners.unclear.has(channel.identity)
    }
  }

  prove every channel: Descriptor {
    if check(sample, named, reach, listeners, channel) is some(due) {
      due.cause == cause_for(sample, channel)
    }
  }
}
