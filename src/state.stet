// The stored data, and the rules that every change to it follows.
import server/saved_state { Tx }
import server/store
import ./access { Role }
import ./terms { Name, Remark }

// Who made an entry, by their member id, and when.
pub data Signature { by: Text, at: Moment }

pub fn sign(tx: Tx) -> Signature { Signature { by: tx.user_id, at: tx.now } }

pub data Specimen { description: Remark, signature: Signature }

pub type State {
  pub specimens: store.Table<Text, Specimen> = store.Table(),  // by catalog number
}

pub State is store.Tables

pub const database = saved_state.Database<State>.new()

pub State is saved_state.Stored {
  keeps_members = true

  // This runs after every change, whichever route made it. If a rule is broken, nothing is saved.
  fn rules(before: State, after: State, edit tx: Tx) {
    // A new table won't compile until it's listed here.
    State { specimens } = after

    tx.guard_rule(
      "a specimen is never changed",
      specimens.all_old_rows(before.specimens, _ => false),
    )

    tx.guard_rule(
      "only researchers add specimens",
      specimens.all_changes(before.specimens, (_, _, _) => tx.role >= Role.researcher.rank),
    )
  }
}
