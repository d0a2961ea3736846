// Takes one sample of a server that may be changing. /proc shows one list or descriptor at a time,
// so a first reading can show a fault that never existed at any one moment. A real one is still
// there at each further look.
import ./descriptors
import ./procfs { Pid }
import ./registrations { is_stale, is_twin }
import ./sample { Sample }

const most_looks = 10

// A look at a large server is slow. After `fewest_looks`, none begins once they've taken this long.
const patience = 200ms
const fewest_looks = 2

// Marks the stale entries that a further look doesn't bear out.
fn settle(edit sample: Sample, look: Sample) {
  claim identical(sample, Sample { ..old sample, passing: sample.passing })
  claim every entry in sample.entries {
    registration = entry.registration
    is_stale(sample, registration)
      == (is_twin(sample, registration)
        or (is_stale(old sample, registration)
          and is_stale(look, registration)
          and any again in look.entries { again.registration == registration }))
  }

  lasting = Set.of(registrations.stale_entries(look).map(entry => entry.registration))
  for entry in registrations.stale_entries(sample) {
    if not lasting.has(entry.registration) { sample.passing.add(entry.registration) }
  }
}

pub fn read(pid: Pid) -> Sample {
  var sample = descriptors.read(pid)
  deadline = Clock.monotonic() + patience
  for looks in 0..most_looks {
    if looks >= fewest_looks and Clock.monotonic() >= deadline { break }
    if registrations.stale_entries(sample).is_empty() { break }
    look = descriptors.look_again(pid, sample)
    settle(edit sample, look)
  }

  sample
}
