// Puts samples and findings into words.
import printf
import ./process { Process }
import ./sample { Sample }

pub fn heading(process: Process) -> Text {
  "Process {process.pid} ({printf.replace_control_chars(process.name)})"
}

pub fn lists(sample: Sample) -> Text {
  var sizes = Map<Int, Int>()
  for entry in sample.entries { sizes.increment(entry.registration.list) }
  parts = sample.lists().map(list => {
    "{list} with {(sizes.get(list) else 0).with_noun("entry", "entries")}"
  })

  "Lists: {parts.join("; ")}"
}
