// Students choose their own names, so the teacher is also shown each one's confirmed address.

pub view EmailLine(email: Text?) {
  // A student who has only just joined can be listed before their address has come.
  if email is some(address) { <small class="email">{address}</small> }
}
