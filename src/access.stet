// Who may do what. Everyone who is signed in may read, and each role has its own things to change.
import error
import json { Json }
import server/http { Request, Response, SignedIn }
import server/members
import server/verbs { Caller, NoDatabase }
import ./state { database, State }

// `number` is how the members library stores a role, so it must never change. A higher number
// doesn't include the lower ones: the administrator only manages accounts. Theirs is only the first
// administrator's number, and each later one's is higher.
pub table Role  | number: Int {
  operator      | 1
  contracts     | 2
  administrator | 3
}

pub Role is Json

pub fn role_with_number(number: Int) -> Role {
  if number > Role.administrator.number { return :administrator }
  Role.all.first_where(role => role.number == number) else panic("every member is given a role")
}

// The members library only lets someone remove those whose number is lower than their own. So a new
// administrator can remove all who were there before, and nobody can remove the newest.
pub fn number_for_new_administrator(existing: [members.Member]) -> Int {
  claim result >= Role.administrator.number
  claim every member in existing { member.role < result }

  var number = Role.administrator.number
  for member in existing { number = max(number, member.role + 1) }

  number
}

// A handler that takes one of these runs only for a member who has that role.
pub check ContractStaff { caller: SignedIn<Text> }
pub check Operator { caller: SignedIn<Text> }

pub ContractStaff is Caller<Text> {
  checks = ["contracts"]
  fn admit(take by: SignedIn<Text>, _given: (), edit _tx: NoDatabase) -> ContractStaff {
    permit(by.role, :contracts)
    ContractStaff { caller: by }
  }
}

pub Operator is Caller<Text> {
  checks = ["operator"]
  fn admit(take by: SignedIn<Text>, _given: (), edit _tx: NoDatabase) -> Operator {
    permit(by.role, :operator)
    Operator { caller: by }
  }
}

// A change has no reply of its own, and `write` responds with 204. The store keeps that response
// for a request that repeats an idempotency key, by which time any figure in it could be out of
// date.
pub type Change = pure fn(edit State) fails error.Error

// These ask for the role again inside the change, since that's the role that `State.rules` is
// proved for. A proof doesn't know that it's the one that `admit` saw.
pub inline fn ContractStaff.write(self, request: Request, change: Change) -> Response {
  database.write(request, @caller, (state, tx) => {
    permit(tx.role, :contracts)
    change(edit state)
    http.empty(204)
  })
}

pub inline fn Operator.write(self, request: Request, change: Change) -> Response {
  database.write(request, @caller, (state, tx) => {
    permit(tx.role, :operator)
    change(edit state)
    http.empty(204)
  })
}

fn permit(number: Int, role: Role) {
  claim succeeds == (number == role.number)

  if number != role.number {
    fail error.forbidden("this needs the {role} role", code: "wrong_role")
  }
}
