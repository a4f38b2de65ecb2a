// Sums up the text that a reviewer read, so that a sign-off can tell when it has changed.
import codec
import sha256
import ./audit { Graded }
import ./project { Project }

// Stamps are saved, so any change to how they're made lapses every sign-off.
pub fn stamp(project: Project, graded: Graded) -> Text {
  own = project.files[graded.place.file].tree.definition_at(graded.place.line)

  // The count keeps a line of the test from passing for one of its evidence.
  var text = "{own.size}\n"
  for line in own { text.add("{line}\n") }
  for finding in graded.findings { text.add("{project.line_at(finding.place)}\n") }
  codec.hex(sha256.sha256(text)[..16])
}
