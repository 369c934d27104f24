// Who may do what. Everyone who is signed in may read, and each role has its own things to change.
import error
import json { Json }
import server/http { SignedIn }
import server/verbs { Caller, NoDatabase }

// `number` is how the members library stores a role, so it must never change. A higher number
// doesn't include the lower ones: the administrator only manages accounts.
pub table Role  | number: Int {
  operator      | 1
  contracts     | 2
  administrator | 3
}

pub Role is Json

pub fn role_with_number(number: Int) -> Role {
  Role.all.first_where(role => role.number == number) else panic("every member is given a role")
}

// A handler that takes one of these runs only for a member who has that role.
pub check ContractStaff { pub caller: SignedIn<Text> }
pub check Operator { pub caller: SignedIn<Text> }

pub ContractStaff is Caller<Text> {
  checks = ["contracts"]
  fn admit(take by: SignedIn<Text>, _given: (), edit _tx: NoDatabase) -> ContractStaff {
    permit(by, :contracts)
    ContractStaff { caller: by }
  }
}

pub Operator is Caller<Text> {
  checks = ["operator"]
  fn admit(take by: SignedIn<Text>, _given: (), edit _tx: NoDatabase) -> Operator {
    permit(by, :operator)
    Operator { caller: by }
  }
}

fn permit(caller: SignedIn<Text>, role: Role) {
  if caller.role != role.number {
    fail error.forbidden("this needs the {role} role", code: "wrong_role")
  }
}
