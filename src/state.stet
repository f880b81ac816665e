// The stored data, and the rules that every change to it has to follow.
import server/saved_state { Tx }
import server/store
import ./access { Role }
import ./runbook { Runbook }

// Names are lower case and have no final dot, so that one machine doesn't have several spellings.
pub type HostName = Text where is_host_name(it), "must be a host name in lower case"

fn is_host_name(name: Str) -> Bool {
  name.size <= 253 and name.split('.').all(label => {
    not label.is_empty()
      and not label.starts_with("-")
      and label.bytes.all(byte => byte is 'a'..='z' | '0'..='9' | '-')
  })
}

pub data Host { enrolled_at: Moment }

pub data Publication {
  runbook: Runbook,
  author: Text,
  written_at: Moment,
  is_withdrawn: Bool = false,
}

pub type State {
  pub hosts: store.Table<Text, Host> = store.Table(),  // by name
  pub runbooks: store.Table<Text, Publication> = store.Table(),
}

pub State is store.Tables

pub const database = saved_state.Database<State>.new()

pub State is saved_state.Stored {
  keeps_members = true

  fn rules(before: State, after: State, edit tx: Tx) {
    State { hosts, runbooks } = after
    is_senior = tx.role >= Role.senior.rank

    tx.guard_rule(
      "only senior staff enroll and remove hosts",
      hosts.all_changes(before.hosts, (_, _, _) => is_senior),
    )

    tx.guard_rule(
      "only senior staff write and withdraw runbooks",
      runbooks.all_changes(before.runbooks, (_, _, _) => is_senior),
    )

    runbooks_are_fixed = runbooks.all_changes(before.runbooks, (_, old_row, new_row) => {
      was = old_row else return true
      new_row is some(row)
        and row.runbook == was.runbook
        and (row.is_withdrawn or not was.is_withdrawn)
    })

    tx.guard_rule("a runbook never changes, and stays withdrawn", runbooks_are_fixed)
  }
}
