// Students choose their own names, so the teacher is also shown each one's confirmed address.

pub view EmailLine(emails: Map<Text, Text>, student_id: Str) {
  // A student who has only just joined can be listed before their address has come.
  if emails.get(student_id) is some(email) { <small class="email">{email}</small> }
}
