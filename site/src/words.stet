// Phrases that several pages use.
import ../../src/jobs { ShownJob }
import ../../src/shown_screens { Purpose }

pub fn purpose(named: Purpose) -> Text {
  if named.ink is some(ink) { "{named.job_name} · {ink.name}" } else { named.job_name }
}

pub fn particulars(job: ShownJob) -> Text {
  var parts: List<Text> = ["#{job.number}"]
  if not job.order.customer.is_blank() { parts.push(job.order.customer) }
  if job.order.shirts is some(shirts) { parts.push(shirts.with_noun("shirt", "shirts")) }
  parts.join(" · ")
}
