// Says what's new since the last sample, for --watch.
import ./finding { Finding }
import ./joining { Topic }
import ./report { Narrator }
import ./sample { Sample }

data Announcement { line: Text, is_certain: Bool }

pub type Announced { standing: Map<Topic, Announcement> = Map() }

pub fn Announced.new() -> Announced { Announced {} }

// Returns a line for each finding that has ended, and then for each that's new or has become more
// or less certain.
pub fn Announced.update(edit self, sample: Sample, findings: [Finding]) -> List<Text> {
  current = joining.join(findings)
  var lines = List<Text>()
  for topic, announcement in @standing {
    if not current.has(topic) { lines.push("cleared {announcement.line}") }
  }

  @standing.retain((topic, _) => current.has(topic))
  narrator = Narrator(sample)
  for topic, joined in current {
    is_certain = joined.finding.doubt is none
    if @standing.get(topic)?.is_certain == is_certain { continue }
    line = narrator.line(joined)
    lines.push(line)
    @standing[topic] = Announcement { line, is_certain }
  }

  lines
}
