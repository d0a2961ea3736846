// Follows one process from sample to sample, and notices when it's gone.
import io
import ./procfs { Pid, Unexpected }
import ./sample { Sample }
import ./sampling

// `started` tells it from a later process that's given the same id.
pub type Process { pub readonly pid: Pid, pub readonly name: Text, started: u64 }

data Status { name: Text, started: u64, is_exiting: Bool }

const exiting_flag = 0x4  // PF_EXITING, which is set before a thread lets go of its descriptors

// Reads /proc/PID/stat. The name is in parentheses, and can hold any of its own.
fn parse_status(text: Str) -> Status? {
  (head, tail) = text.cut_last(')')
  (_, name) = head.cut('(')
  fields = (try tail).words().list()
  flags = try (try fields.get(6)).parse_digits(10)
  started = try (try fields.get(19)).to_u64()
  Status { name: try name, started, is_exiting: (flags & exiting_flag) != 0 }
}

fn read_status(pid: Pid) -> Status? {
  // A read fails with ESRCH if the process was reaped after the open. The next finds it missing.
  text = procfs.read(pid, :status) catch io.Error { reason: :other, .. } {
    procfs.read(pid, :status)
  }

  parse_status(try text) else fail Unexpected { pid, file: :status }
}

pub fn find(pid: Pid) -> Process? {
  status = try read_status(pid)
  Process { pid, name: status.name, started: status.started }
}

fn Process.is_running(self, thread: Pid) -> Bool {
  read_status(thread) is some(status)
    and not status.is_exiting
    and read_status(@pid)?.started == @started
}

// If only the main thread has ended, /proc/PID shows no descriptors, but the other threads do.
fn Process.running_thread(self) -> Pid? {
  if @is_running(@pid) { return @pid }
  threads = procfs.list(@pid, :threads) catch io.Error { reason: :missing, .. } { return none }
  for number in threads {
    if Pid.of(number) is some(thread) and @is_running(thread) { return thread }
  }

  none
}

// Returns none once the process has exited. A sample counts only if its thread outlasted it, since
// one that's exiting seems to have closed everything.
pub fn Process.take_sample(self, loops: [Int], named: Set<Int>) -> Sample? {
  loop {
    thread = try @running_thread()
    sample = sampling.read(thread, loops, named) catch e {
      if @is_running(thread) { fail e }
      continue
    }

    if @is_running(thread) { return sample }
  }
}
