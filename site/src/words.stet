// Phrases that several pages use.
import ../../src/jobs { ShownJob }
import ../../src/shown_screens { ShownScreen }

pub fn particulars(job: ShownJob) -> Text {
  var parts: List<Text> = ["#{job.number}"]
  if not job.order.customer.is_blank() { parts.push(job.order.customer) }
  if job.order.shirts is some(shirts) { parts.push(shirts.with_noun("shirt", "shirts")) }
  parts.join(" · ")
}

pub fn hold_on(screen: ShownScreen) -> Text? {
  reason = try screen.hold
  if screen.is_spoiled { "Held but spoiled: {reason}" } else { "Held: {reason}" }
}
