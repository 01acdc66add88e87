// What the server saves, and the rules that every change has to follow.
import unicode
import server/members
import server/saved_state
import server/store
import ../share/plot { LogDetails }
import ./roles { Role }

pub type UserName = Text
  where not it.is_blank() and it.char_count() <= 100, "Enter a name of up to 100 characters."

pub data TaggedLog { details: LogDetails, is_retired: Bool = false }

pub data LogIndexes { tag: store.Index<Text> }

pub LogIndexes is store.Indexes<Int, TaggedLog> {
  fn add_keys(edit self, _id: Int, log: TaggedLog) { @tag.add_unique(tag_key(log.details.tag)) }
}

// Tags that differ only in case or spacing have the same key.
pub fn tag_key(tag: Str) -> Text { unicode.name_key(tag).replace(" ", "") }

pub type State {
  pub names: store.Table<Text, UserName> = store.Table(),  // by user id

  // Logs are numbered from 1, in the order that they were added.
  pub logs: store.Table<Int, TaggedLog, store.InMemory, LogIndexes> = store.Table(),
}

pub State is store.Tables

pub const database = saved_state.Database<State>.new()

// Users sign in with an email address that they've shown is theirs. Their session is in a cookie.
pub const store_options: saved_state.Options = saved_state.Options {
  members: members.Options {
    token_transport: :cookie,
    names: :confirmed_emails,
    top_role: Role.leader.rank(),  // This lets one plot leader disable another who has left.
  },
}

pub State is saved_state.Stored {
  keeps_members = true
  keeps_jobs = true
  staff_role = Role.leader.rank()

  // These are tested after every change, and proved for every mutation.
  fn rules(before: State, after: State, edit tx: saved_state.Tx) {
    State { names, logs } = after
    is_leader = roles.is_leader(tx.role)

    only_own_name = names.all_changes(before.names, (user_id, _, _) => user_id == tx.user_id)
    kept_names = tx.keeps_rule("only a leader names someone else", is_leader or only_own_name)
    proved require kept_names

    same_logs = logs.all_changes(before.logs, (_, _, _) => false)
    kept_logs = tx.keeps_rule("only a leader adds or edits a log", is_leader or same_logs)
    proved require kept_logs

    logs_stay = logs.all_changes(before.logs, (_, _, log) => log is not none)
    kept_logs_stay = tx.keeps_rule("no log is ever removed", logs_stay)
    proved require kept_logs_stay
  }
}
