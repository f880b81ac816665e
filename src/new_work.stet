// The caller of a route that adds work: an elevation, a runbook or an invitation.
//
// The store lets any change by staff use the room that's kept for partway hosts, and new work
// mustn't have that. It doesn't count a public route's caller as staff, though each change checks
// their session and role as usual. So these routes are declared public, and refuse strangers here.
import error
import server/http { IfSignedIn, NoLimit }
import server/rules
import server/verbs

// Someone who is signed in, with a role of at least this rank.
pub check Adder<least> { pub actor: rules.Actor<Text> }

pub Adder<least> is verbs.Caller<Text> {
  checks = ["signed in"]

  fn admit(
    take by: IfSignedIn<Text, NoLimit>,
    _given: (),
    edit _tx: verbs.NoDatabase,
  ) -> Adder<least> {
    caller = by.caller else fail error.new(401, "sign in to do this", code: "bad_key")
    if caller.role < least { fail error.forbidden("this isn't allowed") }
    Adder { actor: rules.caller_or_anonymous(caller) }
  }
}
