// Says what's new since the last sample, for --watch.
import ./joining { Topic, topic_of }
import ./judging { Judged }
import ./report { Narrator }
import ./sample { Sample }

data Announcement { line: Text, is_certain: Bool }

pub type Announced { standing: Map<Topic, Announcement> = Map() }

pub fn Announced.new() -> Announced { Announced {} }

// Returns a line for each printed finding that has ended, then for each that has become expected,
// and then for each that's newly reported or has become more or less certain.
pub fn Announced.update(edit self, sample: Sample, findings: [Judged]) -> List<Text> {
  current = Map.of(findings, judged => (topic_of(judged.joined.finding), judged))
  var lines = List<Text>()
  for topic, announcement in @standing {
    if not current.has(topic) { lines.push("cleared {announcement.line}") }
  }

  for topic, announcement in @standing {
    if current.get(topic)?.ruling == :expected { lines.push("expected {announcement.line}") }
  }

  @standing.retain((topic, _) => current.get(topic) is some(judged) and judged.is_reported())
  narrator = Narrator(sample)
  for topic, judged in current {
    if not judged.is_reported() { continue }
    is_certain = judged.joined.finding.doubt is none
    if @standing.get(topic)?.is_certain == is_certain { continue }
    line = narrator.line(judged)
    lines.push(line)
    @standing[topic] = Announcement { line, is_certain }
  }

  lines
}
