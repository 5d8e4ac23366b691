// The rules on what a person's name may be.
part of state

fn name_rules(before: State, after: State, edit tx: saved_state.Tx) {
  State { names, .. } = after

  // The screens show people by their names alone, as in a history or when a trip is reassigned.
  means_one_person = names.all_new_values(
    before.names,
    name => name_key(name),
    key => names.count_by(it => it.name_key, key) <= 1,
  )
  kept_means_one_person =
    tx.keeps_rule("nobody takes a name that someone else has", means_one_person)
  proved require kept_means_one_person

  reads_as_typed =
    names.all_new_values(before.names, name => name, name => not user_names.has_controls(name))
  kept_reads_as_typed =
    tx.keeps_rule("no new name has a control or changes direction", reads_as_typed)
  proved require kept_reads_as_typed
}
