// What every change has to obey, whichever route made it. Each rule is proved of every route, and
// is also tested before a change is saved. state.tests breaks each one on purpose.
part of state

fn keep_people_rules(before: State, after: State, edit tx: Tx) {
  by_registrar = after.people.all_changes(before.people, (_, _, _) => tx.role == registrar_rank)
  kept_by_registrar = tx.keeps_rule("only the registrar changes people", by_registrar)
  proved require kept_by_registrar
}
