// What the server saves, and the rules that it follows. Rows are held in memory, and each change is
// synced to a log on disk before the reply is sent.
import server/members
import server/saved_state
import server/store
import ./race { Race }
import ./roles { Role }
import ./rules

// A form shows the message that follows each `where`.
pub type UserName = Text
  where not it.is_blank() and it.char_count() <= 100, "Enter a name of up to 100 characters."

pub type State {
  // By user id. Show these to others, and not email addresses.
  pub names: store.Table<Text, UserName> = store.Table(),
  pub races: store.Table<Text, Race> = store.Table(),  // by id
}

pub State is store.Tables

pub const database = saved_state.Database<State>.new()

// Users sign in with an email address that they've shown is theirs. Their session is in a cookie.
pub const store_options: saved_state.Options = saved_state.Options {
  members: members.Options {
    token_transport: :cookie,
    names: :confirmed_emails,
    // So that an admin who leaves can be removed by another. Any admin can then demote or disable
    // the rest, so say that in your README.
    top_role: Role.admin.rank(),
  },
}

pub State is saved_state.Stored {
  keeps_members = true
  keeps_jobs = true
  staff_role = Role.organizer.rank()  // The lowest rank for an export that takes `Staff`.

  // This runs after every change, whichever mutation or sign-up made it. If a rule is broken,
  // nothing is saved. rules.stet spells each one out.
  fn rules(before: State, after: State, edit tx: saved_state.Tx) {
    // A new table won't compile until it's listed here, as a reminder to give it rules.
    State { names: _, races: _ } = after

    tx.guard_rule("only staff can set someone else's name", rules.own_names(before, after, tx))

    new_races = tx.keeps_rule(
      "only an organizer creates a race, in their own name and before its start",
      rules.new_races(before, after, tx),
    )
    proved require new_races

    managed_races = tx.keeps_rule(
      "only its organizer or an admin changes a race",
      rules.managed_races(before, after, tx),
    )
    proved require managed_races

    start_is_for_good = tx.keeps_rule(
      "a race that has started stays started, on the same course",
      rules.start_is_for_good(before, after, tx),
    )
    proved require start_is_for_good
  }
}
