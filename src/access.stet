// Who may sign in. The operator's file gives each token a name and a role.
import net
import server/auth_throttle
import server/config
import ./ids { Company }
import ./rejection { Rejection }

const company_role = 1  // The name is a company, and all of its registers use the token.

pub type Access { tokens: config.Tokens, companies: Set<Text> }

pub fn load(file: Path) -> Access {
  tokens = config.tokens_from_file(file)
  companies = Set.of(tokens.names_with(company_role))
  for name in tokens.names() {
    if not companies.has(name) or Company.of(name) is none {
      fail config.invalid("--tokens", "{name} must be a CNPJ or CPF with role 1")
    }
  }

  Access { tokens, companies }
}

// Returns the company that a register's token belongs to.
pub fn Access.company(self, socket: net.Conn, token: Str) -> Company {
  name = @owner(socket, token)
  if not @companies.has(name) { fail Rejection.denied }
  Company.of(name) else panic("`load` checked each company's name")
}

fn Access.owner(self, socket: net.Conn, token: Str) -> Text {
  match auth_throttle.verify_token_text(socket, token, @tokens) {
    :valid(name) => name
    :invalid => fail Rejection.denied
    :try_later => fail Rejection.later
  }
}
