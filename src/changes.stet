// Says what's new since the last sample, for --watch.
import ./finding { Finding, Subject }
import ./report { Narrator }
import ./sample { Sample }

data Announcement { line: Text, is_certain: Bool }

pub type Announced { standing: Map<Subject, Announcement> = Map() }

pub fn Announced.new() -> Announced { Announced {} }

// Returns a line for each finding that has ended, and then for each that's new or has become more
// or less certain.
pub fn Announced.update(edit self, sample: Sample, findings: [Finding]) -> List<Text> {
  current = Set.of(findings.map(finding => finding.subject()))
  var lines = List<Text>()
  for subject, announcement in @standing {
    if not current.has(subject) { lines.push("cleared {announcement.line}") }
  }

  @standing.retain((subject, _) => current.has(subject))
  narrator = Narrator(sample)
  for finding in findings {
    is_certain = finding.doubt is none
    if @standing.get(finding.subject())?.is_certain == is_certain { continue }
    line = narrator.line(finding)
    lines.push(line)
    @standing[finding.subject()] = Announcement { line, is_certain }
  }

  lines
}
