// Who may do what. The atoll shares one grid, so every account may read all of the plan.
import json { Json }
import server/http
import server/saved_state { Tx }

// The server library stores a role as a number.
pub table Role | number: Int {
  customer     | 0
  council      | 1
  operator     | 2
}

pub Role is Json

pub fn role_of(number: Int) -> Role {
  Role.all.first_where(role => role.number == number) else panic("only these roles are given out")
}

pub type Operator = http.Staff<Text>

pub fn may_book(tx: Tx, owner: Str) -> Bool { tx.user_id == owner }

// The operator has to be able to clear essential bookings that a breakdown leaves no room for.
pub fn may_cancel(tx: Tx, owner: Str) -> Bool { tx.user_id == owner or is_operator(tx) }

pub fn is_operator(tx: Tx) -> Bool { tx.role == Role.operator.number }
