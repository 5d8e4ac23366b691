// The rules that every change has to follow, whichever mutation or job makes it. If one is broken,
// nothing is saved. `stet prove` shows that no mutation can break one, and state.tests shows that
// each `keeps_rule` refuses what it should.
//
// Each subject has a file in rules/, with its rules first and their helpers below. A helper that
// takes `was` and `now` is given a row before and after the change, or none where it doesn't exist.
part of state

pub State is saved_state.Stored {
  keeps_members = true
  keeps_jobs = true
  staff_role = Role.supervisor.rank()  // The lowest rank for an export that takes `Staff`.

  fn rules(before: State, after: State, edit tx: saved_state.Tx) {
    // A new table won't compile until it's listed here, as a reminder to give it rules.
    State { agency: _, names: _, trips: _, customers: _, history } = after

    answer_rules(before, after, edit tx)
    settings_rules(before, after, edit tx)
    group_size_rules(before, after, edit tx)
    supplier_rules(before, after, edit tx)
    role_rules(before, after, edit tx)
    name_rules(before, after, edit tx)
    record_rules(before, after, edit tx)

    // The history says who made each change, and when, and saves nobody by a name, which can change
    // hands. This is only proved, and not also checked at each change, so that the rules needn't be
    // let inside private rows.
    //
    // It has to stay in this function. With no `proved require` here, the prover would ask those in
    // rules/ to hold for any two States, and not just for those that a change can lead to.
    if not tx.skips_proof {
      proved require every key: (Text, Text) {
        if before.history.row(key) is none and history.row(key) is some(row) {
          any event: Event {
            identical(row, Private(key.0, Entry { at: tx.now, author_id: tx.user_id, event }))
              and event is not :reassigned(_, _)
          }
        }
      }
    }
  }
}
