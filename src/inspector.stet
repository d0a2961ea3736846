// Takes samples of one server, and says which findings each of them confirms.
import ./backlogs { Backlogs, is_unread }
import ./channels
import ./finding { Finding }
import ./history { History, is_made_from }
import ./process { Process }
import ./procfs { Pid }
import ./registrations
import ./sample { Sample }
import ./sampling { take_sample }
import ./streaks { Required }
import ./suspect { Subject, Suspect }

pub table Refusal | message: Str {
  no_process      | "there's no such process"
  exited          | "it exited before the samples were complete"
  no_list         | "it has no epoll list open"
  wrong_loop      | "--loop names a descriptor that isn't an epoll list"
}

// `samples` has each sample that has counted so far. It's only there for the claims.
pub type Inspector {
  pub readonly server: Process,
  pub readonly loops: List<Int>,
  pub readonly named: Set<Int>,
  pub readonly history: History,
  backlogs: Backlogs,
  pub readonly samples: ProofOnly<List<Sample>> = proof_only([]),
}
  claim identical(@backlogs.samples, @samples) and @backlogs.required == @history.required
  claim @samples.size == @history.found.size
  claim every at, sample in @samples {
    every suspect in @history.found[at] { is_true_of(sample, @loops, @named, suspect) }
  }

// Whether the sample shows the problem, and leaves no room for doubt if the suspect has none.
pub spec fn is_true_of(sample: Sample, loops: [Int], named: Set<Int>, suspect: Suspect) -> Bool {
  match suspect {
    :channel(unheard) => channels.is_true_of(sample, loops, named, unheard)
    :entry(faulty) => any entry in sample.entries {
      registrations.is_true_of(sample, entry, faulty)
    }
  }
}

// Whether each of the required last samples showed the subject, and beyond doubt if `is_certain`.
spec fn Inspector.was_always_true(self, subject: Subject, is_certain: Bool) -> Bool {
  opaque
  @history.required <= @samples.size
    and every at in @samples.size - @history.required..@samples.size {
      any suspect in @history.found[at] {
        suspect.subject() == subject
          and (suspect.doubt() is none or not is_certain)
          and is_true_of(@samples[at], @loops, @named, suspect)
      }
    }
}

proof fn what_lasted_was_true(inspector: Inspector) {
  claim every subject: Subject {
    if inspector.history.has_lasted(subject) { inspector.was_always_true(subject, false) }
  }

  claim every subject: Subject {
    if inspector.history.has_been_certain(subject) { inspector.was_always_true(subject, true) }
  }
}

// `unread` has the inodes of the sockets whose input isn't being read.
pub data Round { sample: Sample, findings: List<Finding>, unread: Set<u64> }

// `loops` are the lists that the server waits on, if the user named any. `named` has the numbers
// that the user says are connections.
pub fn Inspector.new(
  pid: Pid,
  take loops: List<Int>,
  take named: Set<Int>,
  required: Required,
) -> Inspector {
  claim if succeeds {
    result.server.pid == pid
      and result.loops == old loops
      and identical(result.named, old named)
      and result.history.required == required
      and result.samples.is_empty()
  }

  server = process.find(pid) else fail Refusal.no_process
  Inspector { server, loops, named, history: History(required), backlogs: Backlogs(required) }
}

// Returns what's wrong in one sample.
pub fn suspects(sample: Sample, loops: [Int], named: Set<Int>) -> List<Suspect> {
  // Nothing that either check finds is left out.
  claim result
    == channels.suspects(sample, loops, named).map(unheard => Suspect.channel(unheard))
      + registrations.suspects(sample).map(faulty => Suspect.entry(faulty))
  claim every suspect in result { is_true_of(sample, loops, named, suspect) }

  channels.suspects(sample, loops, named).map(unheard => Suspect.channel(unheard))
    + registrations.suspects(sample).map(faulty => Suspect.entry(faulty))
}

pub fn Inspector.next(edit self) -> Round {
  claim if succeeds {
    every finding in result.findings {
      not (finding.problem is :forgotten(descriptor, _) and descriptor.kind is :file)
    }
  }

  claim @loops == old @loops and @history.required == old @history.required
  claim identical(@named, old @named)
  claim if fails { identical(self, old self) }

  // A sample counts exactly if it has a list, and each named loop is one.
  claim every take_sample returned answer {
    if answer is some(taken) {
      succeeds
        == (not taken.lists().is_empty()
          and every number in @loops { taken.descriptors.get(number)?.kind == :list })
    }
  }

  // It takes one new sample, and returns what the history confirms of that sample's suspects.
  claim take_sample.calls.size == 1
  claim if succeeds {
    last take_sample returned some(taken) and identical(taken, result.sample)
  }

  claim if succeeds {
    identical(@samples, old @samples + [result.sample])
      and @history.found == old @history.found + [suspects(result.sample, @loops, @named)]
      and @history.confirms(result.findings)
  }

  // Each finding was true of each of the required samples, and a certain one was beyond doubt.
  claim if succeeds {
    every finding in result.findings {
      any latest in @history.found[@samples.size - 1] {
        is_made_from(finding, latest) and @was_always_true(latest.subject(), finding.doubt is none)
      }
    }
  }

  // Whether input is being read is judged on those same samples.
  claim if succeeds {
    every inode: u64 {
      result.unread.has(inode) == is_unread(@samples, @history.required, inode)
    }
  }

  sample = take_sample(@server, @loops, @named) else fail Refusal.exited

  // Without its loop's list, every connection would look forgotten.
  lists = sample.lists()
  if lists.is_empty() { fail Refusal.no_list }
  if not @loops.all(number => lists.has(number)) { fail Refusal.wrong_loop }

  findings = @history.add(suspects(sample, @loops, @named))
  @backlogs.observe(sample)
  @samples = proof_only(@samples + [sample])
  proof what_lasted_was_true(self)
  Round { sample, findings, unread: @backlogs.unread() }
}
