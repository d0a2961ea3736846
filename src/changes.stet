// Says what's new since the last sample, for --watch.
import ./joining { Topic, topic_of }
import ./judging { Judged }
import ./report { Narrator }
import ./sample { Sample }

data Announcement { line: Text, is_certain: Bool }

pub type Announced { standing: Map<Topic, Announcement> = Map() }

pub fn Announced.new() -> Announced { Announced {} }

// Returns a line for each finding that has ended, and then for each that's new or has become more
// or less certain.
pub fn Announced.update(edit self, sample: Sample, findings: [Judged]) -> List<Text> {
  reported = findings.filter(judged => judged.is_reported())
  current = Map.of(reported, judged => (topic_of(judged.joined.finding), judged))
  var lines = List<Text>()
  for topic, announcement in @standing {
    if not current.has(topic) { lines.push("cleared {announcement.line}") }
  }

  @standing.retain((topic, _) => current.has(topic))
  narrator = Narrator(sample)
  for topic, judged in current {
    is_certain = judged.joined.finding.doubt is none
    if @standing.get(topic)?.is_certain == is_certain { continue }
    line = narrator.line(judged)
    lines.push(line)
    @standing[topic] = Announcement { line, is_certain }
  }

  lines
}
