// Who may do and see what.
part of state

// The server library's role for whoever holds REGISTRAR_TOKEN. The registrar isn't a Person, and so
// has no Role in any register.
pub const registrar_rank = 1

fn require_registrar(tx: Tx) {
  if tx.role != registrar_rank { fail error.forbidden("Only the registrar may do this.") }
}
