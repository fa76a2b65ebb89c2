// Who may do what. The atoll shares one grid, so every account may read all of the plan. Only
// notices are private.
import error
import json { Json }
import settings
import server/http
import server/members
import server/saved_state { Tx }
import server/verbs

// The server library stores a role as a number.
pub table Role | number: Int {
  customer     | 0
  council      | 1
  operator     | 2
}

pub Role is Json

pub fn role_of(number: Int) -> Role {
  Role.all.first_where(role => role.number == number) else panic("only these roles are given out")
}

pub type Operator = http.Staff<Text>

// The id of the account that OPERATOR_NAME named when the service started. It may have any role.
pub data NamedAtStart { id: Text? }

// Any operator may reset the password of a lower role. The one who was named at the start may also
// reset the other operators', and so shut out one who has left.
pub fn permission_to_reset(operator: Operator, id: Str) -> members.Permission {
  caller = http.caller_of_staff(operator)
  if settings.Given<NamedAtStart>.get().id == caller.id and id != caller.id {
    members.allowed_by_app()
  } else {
    members.as_staff(operator)
  }
}

// The operator's role has a higher number, but doesn't include the council's rights.
pub check Council { pub caller: http.SignedIn<Text> }

pub Council is verbs.Caller<Text> {
  checks = ["council"]
  fn admit(take by: http.SignedIn<Text>, _given: (), edit _tx: verbs.NoDatabase) -> Council {
    if by.role != Role.council.number { fail error.forbidden("Only the council may do that.") }
    Council { caller: by }
  }
}

// Whose notices may be read. It can only be made from a route's caller.
pub type Reader { pub readonly id: Text }

pub fn Reader.new(caller: http.SignedIn<Text>) -> Reader { Reader { id: caller.id } }

pub fn is_owner(tx: Tx, owner: Str) -> Bool { tx.user_id == owner }

pub fn may_book(tx: Tx, owner: Str) -> Bool { tx.user_id == owner }

pub fn may_move(tx: Tx, owner: Str) -> Bool { tx.user_id == owner }

pub fn may_cancel(tx: Tx, owner: Str) -> Bool { tx.user_id == owner or is_operator(tx) }

pub fn is_operator(tx: Tx) -> Bool { tx.role == Role.operator.number }

pub fn is_council(tx: Tx) -> Bool { tx.role == Role.council.number }

// A route's caller has passed this test already. It's repeated inside the change, where the proofs
// of the rules can see it.
pub fn require_role(tx: Tx, role: Role) {
  if tx.role != role.number { fail error.forbidden() }
}
