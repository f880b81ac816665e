// The stored data, and the rules that every change to it has to follow.
import server/saved_state { Tx }
import server/store
import ./access { Role }

// Names are lower case and have no final dot, so that one machine doesn't have several spellings.
pub type HostName = Text where is_host_name(it), "must be a host name in lower case"

fn is_host_name(name: Str) -> Bool {
  name.size <= 253 and name.split('.').all(label => {
    not label.is_empty()
      and not label.starts_with("-")
      and label.bytes.all(byte => byte is 'a'..='z' | '0'..='9' | '-')
  })
}

pub data Host { enrolled_at: Moment }

pub type State {
  pub hosts: store.Table<Text, Host> = store.Table(),  // by name
}

pub State is store.Tables

pub const database = saved_state.Database<State>.new()

pub State is saved_state.Stored {
  keeps_members = true

  fn rules(before: State, after: State, edit tx: Tx) {
    State { hosts } = after
    is_senior = tx.role >= Role.senior.rank

    tx.guard_rule(
      "only senior staff enroll and remove hosts",
      hosts.all_changes(before.hosts, (_, _, _) => is_senior),
    )
  }
}
