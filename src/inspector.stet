// Takes samples of one server, and says which findings each of them confirms.
import ./channels
import ./finding { Finding }
import ./history { History }
import ./process { Process }
import ./procfs { Pid }
import ./registrations
import ./sample { Sample }
import ./streaks { Required }

pub table Refusal | message: Str {
  no_process      | "there's no such process"
  exited          | "it exited before the samples were complete"
  no_list         | "it has no epoll list open"
  wrong_loop      | "--loop names a descriptor that isn't an epoll list"
}

pub type Inspector { pub readonly server: Process, loops: List<Int>, history: History }

pub data Round { sample: Sample, findings: List<Finding> }

// `loops` are the lists that the server waits on, if the user named any.
pub fn Inspector.new(pid: Pid, take loops: List<Int>, required: Required) -> Inspector {
  server = process.find(pid) else fail Refusal.no_process
  Inspector { server, loops, history: History(required) }
}

// Returns what's wrong in one sample.
pub fn suspects(sample: Sample, loops: [Int]) -> List<Finding> {
  channels.suspects(sample, loops) + registrations.suspects(sample)
}

pub fn Inspector.next(edit self) -> Round {
  claim if succeeds {
    every finding in result.findings {
      not (finding.problem is :forgotten(descriptor, _) and descriptor.kind is :file)
    }
  }

  sample = @server.take_sample() else fail Refusal.exited

  // Without its loop's list, every connection would look forgotten.
  lists = sample.lists()
  if lists.is_empty() { fail Refusal.no_list }
  if not @loops.all(number => lists.has(number)) { fail Refusal.wrong_loop }

  findings = @history.add(suspects(sample, @loops))
  Round { sample, findings }
}
