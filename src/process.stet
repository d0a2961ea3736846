// Follows one process through its threads' exits and execs, and notices when it's gone.
import io
import ./procfs { File, Pid, Proc, Stat, Unexpected }

// `started` tells it from a later process that's given the same id.
pub type Process { pub readonly pid: Pid, pub readonly name: Text, started: u64 }

data Status { name: Text, started: u64, is_exiting: Bool, threads: Int }

const exiting_flag = 0x4  // PF_EXITING, which is set before a thread lets go of its descriptors

// Reads /proc/PID/stat. The name is in parentheses, and can hold any of its own.
fn parse_status(text: Str) -> Status? {
  (head, tail) = text.cut_last(')')
  (_, name) = head.cut('(')
  fields = (try tail).words().list()
  flags = try (try fields.get(6)).parse_digits(10)
  threads = try (try fields.get(17)).parse_digits(10)
  started = try (try fields.get(19)).to_u64()
  Status { name: try name, started, is_exiting: (flags & exiting_flag) != 0, threads }
}

fn read_status(pid: Pid) -> Status? {
  // A read finds nothing, or fails with ESRCH, if its thread is reaped meanwhile. After an exec,
  // another thread has that id by then.
  first = procfs.read(pid, :status) catch io.Error { reason: :other, .. } { none }
  text = try (first else procfs.read(pid, :status))
  parse_status(text) else fail Unexpected { pid, file: :status }
}

pub fn find(pid: Pid) -> Process? {
  status = try read_status(pid)
  Process { pid, name: status.name, started: status.started }
}

// Returns none if the id is no longer this process's.
fn Process.main_thread(self) -> Status? {
  status = try read_status(@pid)
  if status.started == @started { status } else { none }
}

fn Process.is_running(self, thread: Pid) -> Bool {
  read_status(thread)?.is_exiting == false and @main_thread() is not none
}

// If only the main thread has ended, /proc/PID shows no descriptors, but the other threads do. One
// that calls exec ends all the rest and then takes the main one's id, so a search can miss it. The
// process has only exited if every thread is accounted for.
fn Process.running_thread(self) -> Pid? {
  loop {
    main = try @main_thread()
    if not main.is_exiting { return @pid }
    threads = procfs.list(@pid, :threads) catch io.Error { reason: :missing, .. } { continue }
    var exiting = 0
    for number in threads {
      thread = Pid.of(number) else continue
      status = read_status(thread) else continue
      if not status.is_exiting { return thread }
      exiting += 1
    }

    if exiting == main.threads and (try @main_thread()).is_exiting { return none }
  }
}

pub type Exited {}

// Reads /proc through one of the process's threads. One that's exiting seems to have closed
// everything, and an exec can leave no sign that it was. So what seems to be missing, or is
// refused, is asked for again. Each method fails with `Exited` if there's no thread left to ask.
pub type Reader { process: read Process, pub readonly thread: Pid }

pub fn Process.reader(self) -> Reader {
  Reader { process: self, thread: @running_thread() else fail Exited {} }
}

// Asks a thread that's running both before and after.
fn Reader.ask_running<T: Owned, E>(self, ask: fn(Pid) -> T fails E) -> T {
  loop {
    thread = @process.reader().thread
    answer = ask(thread) catch e {
      if @process.is_running(thread) { fail e }
      continue
    }

    if @process.is_running(thread) { return answer }
  }
}

// An exec can fall between those two checks as well, but it spoils only one answer.
fn Reader.ask_again<T: Owned, E>(self, ask: fn(Pid) -> T fails E) -> T {
  @ask_running(ask) catch _ { @ask_running(ask) }
}

// Returns none if the file is missing.
pub fn Reader.read(self, file: File) -> Text? {
  first = procfs.read(@thread, file) catch io.Error(_) { none }
  first else @ask_again(thread => procfs.read(thread, file))
}

// Asks just once, so an exec can make an open descriptor seem closed or refused. It's for callers
// that can bear that, since making sure that one is closed takes several reads of /proc.
pub fn Reader.stat_once(self, number: Int) -> Stat? { Proc.stat(@thread, number) }

// Returns none if the descriptor is closed.
pub fn Reader.stat(self, number: Int) -> Stat? {
  first = @stat_once(number) catch _ { none }
  first else @ask_again(thread => Proc.stat(thread, number))
}

// Returns the open descriptors' numbers, in order. A listing that's cut short looks whole, so it
// always takes two.
pub fn Reader.numbers(self) -> List<Int> {
  first: List<Int> = procfs.list(@thread, :descriptors) catch io.Error(_) { [] }
  var numbers = first + @ask_again(thread => procfs.list(thread, :descriptors))
  numbers.sort()
  numbers.dedup()
  numbers
}
