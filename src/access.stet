// Who may sign in. The operator's file gives each token a name and a role.
import net
import server/auth_throttle
import server/config
import ./ids { Company }
import ./rejection { Rejection }

const company_role = 1  // The name is a company, and all of its registers use the token.
const support_role = 2  // The name is a member of the support staff.

pub type Access { tokens: config.Tokens, companies: Set<Text>, staff: Set<Text> }

pub fn load(file: Path) -> Access {
  tokens = config.tokens_from_file(file)
  companies = Set.of(tokens.names_with(company_role))
  staff = Set.of(tokens.names_with(support_role))
  for name in tokens.names() {
    if companies.has(name) == staff.has(name) {
      fail config.invalid("--tokens", "{name} must have either role 1 or role 2")
    }

    if companies.has(name) and Company.of(name) is none {
      fail config.invalid("--tokens", "{name} has role 1, but isn't a CNPJ or a CPF")
    }
  }

  Access { tokens, companies, staff }
}

// Returns the company that a register's token belongs to.
pub fn Access.company(self, socket: net.Conn, token: Str) -> Company {
  // A company's token is accepted, and no other is.
  claim if succeeds { is_owner(token, result) and @companies.has(result) }
  claim if fails {
    every name in @companies { not is_owner(token, name) }
  }

  name = @owner(socket, token)
  if not @companies.has(name) { fail Rejection.denied }
  Company.of(name) else panic("`load` checked each company's name")
}

// Returns the name of the staff member that a token belongs to.
pub fn Access.staff_member(self, socket: net.Conn, token: Str) -> Text {
  // A staff member's token is accepted, and no other is.
  claim if succeeds { is_owner(token, result) and @staff.has(result) }
  claim if fails {
    every name in @staff { not is_owner(token, name) }
  }

  name = @owner(socket, token)
  if not @staff.has(name) { fail Rejection.denied }
  name
}

fn Access.owner(self, socket: net.Conn, token: Str) -> Text {
  match auth_throttle.verify_token_text(socket, token, @tokens) {
    :valid(name) => name
    :invalid => fail Rejection.denied
    :try_later => fail Rejection.later
  }
}

// The token has been checked, and is this name's.
spec fn is_owner(token: Str, name: Str) -> Bool {
  any auth_throttle.verify_token_text(_, checked, _) returned outcome {
    checked == token and outcome is :valid(owner) and owner == name
  }
}
