// Makes one finding of what several lists show. /proc can't say whether two lists are one list with
// two descriptors, so entries that are alike in all but their list are taken for one. So are the
// named copies of one channel.
import ./finding { Finding }
import ./sameness { ChannelKey, key_over_time }
import ./sample { Identity, Registration }
import ./suspect { FaultyEntry }

// An entry, whichever list it's in. The rank keeps apart the equal entries of one list.
pub data Mark { number: Int, identity: Identity, token: u64, rank: Int }

// What a joined finding is about. It stays the same as lists come and go.
pub type Topic = forgotten(ChannelKey) | disarmed(Mark) | stale(Mark)

// `finding` speaks for all of `lists`, which is empty if it's about a channel.
pub data Joined { finding: Finding, lists: List<Int> = [] }

fn mark_of(entry: Registration, rank: Int) -> Mark {
  Mark { number: entry.number, identity: entry.identity, token: entry.token, rank }
}

pub fn topic_of(finding: Finding) -> Topic {
  match finding.problem {
    :forgotten(descriptor, _) => :forgotten(key_over_time(descriptor))
    :disarmed(registration) => :disarmed(mark_of(registration, finding.rank))
    :stale(registration, _) => :stale(mark_of(registration, finding.rank))
  }
}

fn list_of(finding: Finding) -> Int? {
  match finding.problem {
    :forgotten(_, _) => none
    :disarmed(registration) | :stale(registration, _) => registration.list
  }
}

pub proof fn only_like_entries_are_joined(a: Finding, b: Finding) {
  claim match (a.problem, b.problem) {
    (:disarmed(x), :disarmed(y)) | (:stale(x, _), :stale(y, _)) =>
      (topic_of(a) == topic_of(b)) == (x == Registration { ..y, list: x.list } and a.rank == b.rank)
    (:forgotten(x, _), :forgotten(y, _)) => (topic_of(a) == topic_of(b))
      == (x == y or (x.identity == y.identity and x.kind.is_traceable and y.kind.is_traceable))
    else => topic_of(a) != topic_of(b)
  }
}

pub proof fn entries_in_one_list_are_never_joined(a: FaultyEntry, b: FaultyEntry) {
  claim if a.registration.list == b.registration.list and a.subject() != b.subject() {
    topic_of(a.finding()) != topic_of(b.finding())
  }
}

// Give this only confirmed findings, so that samples from different lists don't add up.
pub fn join(findings: [Finding]) -> Map<Topic, Joined> {
  // No finding is lost, and nor is its list or its certainty.
  claim every finding in findings {
    result.get(topic_of(finding)) is some(joined)
      and (list_of(finding) is none or any list in joined.lists { list_of(finding) == list })
      and (finding.doubt is not none or joined.finding.doubt is none)
  }

  // No finding is made up, and a list is only named for a finding of its own.
  claim every topic, joined in result {
    findings.has(joined.finding) and topic_of(joined.finding) == topic
  }

  claim every topic, joined in result {
    every list in joined.lists {
      any finding in findings { topic_of(finding) == topic and list_of(finding) == list }
    }
  }

  var by_topic = Map<Topic, Joined>()
  for finding in findings {
    edit joined = by_topic.get_or_insert(topic_of(finding), Joined { finding })
    if joined.finding.doubt is not none and finding.doubt is none { joined.finding = finding }
    if list_of(finding) is some(list) { joined.lists.push(list) }
  }

  by_topic
}
