// Phrases that several pages use.
import ../../src/shown_screens { Purpose }

pub fn purpose(named: Purpose) -> Text {
  if named.ink is some(ink) { "{named.job_name} · {ink.name}" } else { named.job_name }
}
