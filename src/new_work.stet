// The caller of a route that adds work: an elevation, a runbook or an invitation.
//
// The store lets any change by staff use the room that's kept for partway hosts, and new work
// mustn't have that. It doesn't count a public route's caller as staff, though each change checks
// their session and role as usual. So these routes are declared public, and refuse strangers here.
import error
import server/http { IfSignedIn, NoLimit }
import server/rules
import server/verbs { NoDatabase }
import ./access { Role }

// Each of these is signed in, with that role or a higher one.
pub check Administrator { pub actor: rules.Actor<Text> }
pub check Senior { pub actor: rules.Actor<Text> }

pub Administrator is verbs.Caller<Text> {
  checks = ["signed in"]

  fn admit(take by: IfSignedIn<Text, NoLimit>, _given: (), edit _tx: NoDatabase) -> Administrator {
    Administrator { actor: with_at_least(:administrator, by) }
  }
}

pub Senior is verbs.Caller<Text> {
  checks = ["signed in", "senior"]

  fn admit(take by: IfSignedIn<Text, NoLimit>, _given: (), edit _tx: NoDatabase) -> Senior {
    Senior { actor: with_at_least(:senior, by) }
  }
}

fn with_at_least(role: Role, by: IfSignedIn<Text, NoLimit>) -> rules.Actor<Text> {
  caller = by.caller else fail error.new(401, "sign in to do this", code: "bad_key")
  if caller.role < role.rank { fail error.forbidden("this isn't allowed") }
  rules.caller_or_anonymous(caller)
}
