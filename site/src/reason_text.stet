// Every screen draws a reason with this, so that the teacher checks just what the writers will
// read.

// A writer is sent none for a reason that's hidden.
pub view ReasonText(reason: Text?) {
  if reason is some(text) {
    <q class="reason">{text}</q>
  } else {
    <span class="muted">"Your teacher has hidden this reason."</span>
  }
}
