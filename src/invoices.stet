// What registers have said about one invoice.
import ./ids { RegisterName }

pub type Action = issue | cancel

// `at` is by the register's clock. It's evidence for support staff, and decides nothing.
pub data Mention { action: Action, register: RegisterName, at: Moment }

pub data Invoice { mentions: List<Mention> = [] }

pub fn Invoice.has(self, action: Action, register: RegisterName) -> Bool {
  @mentions.any(mention => mention.action == action and mention.register == register)
}

// Returns false, and changes nothing, if the register has said this before.
pub fn Invoice.add(edit self, mention: Mention) -> Bool {
  if @has(mention.action, mention.register) { return false }
  @mentions.push(mention)
  true
}

// A cancellation is final, even if it arrives before the invoice does.
pub fn Invoice.is_canceled(self) -> Bool { @mentions.any(mention => mention.action is :cancel) }
