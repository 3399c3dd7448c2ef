// What registers have said about one invoice.
import ./ids { RegisterName }

pub type Action = issue | cancel

// `at` is by the register's clock. It's evidence for support staff, and decides nothing.
pub data Mention { action: Action, register: RegisterName, at: Moment }

pub data Invoice { mentions: List<Mention> = [] }

// Returns false, and changes nothing, if the register has said this before.
pub fn Invoice.add(edit self, mention: Mention) -> Bool {
  if @mentions.any(known => known.action == mention.action and known.register == mention.register) {
    return false
  }

  @mentions.push(mention)
  true
}

// A cancellation is final, even if it arrives before the invoice does.
pub fn Invoice.is_canceled(self) -> Bool { @mentions.any(mention => mention.action is :cancel) }
