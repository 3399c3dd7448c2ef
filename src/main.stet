// Collects invoice numbering events from registers, and accounts for every number in every series.
// README.md describes the protocol.
import cli
import net
import system
import tasks
import server/listener
import server/saved_state
import server/saved_state_disk
import ./access { Access }
import ./changes
import ./locks
import ./paperwork
import ./policy { defaults, ConnectionLimit, Grace, JumpSize, Policy }
import ./presence { Connections, Presence }
import ./registers
import ./situation { read_situation }
import ./state { database }
import ./support
import ./talk

// A connection's events are recorded only for the company whose token it gave.
claim before changes.save_events(register, _, _) inside talk.handle_connection {
  any Access.company returned company { register.company == company }
}

claim before changes.save_refusal(register, _) inside talk.handle_connection {
  any Access.company returned company { register.company == company }
}

// Nor does it look up any other company's registers.
claim before registers.is_known(register) inside talk.handle_connection {
  any Access.company returned company { register.company == company }
}

// Reports, filings and retirements are only for a connection that gave a support token.
claim before support.respond inside talk.handle_connection { Access.staff_member returned _ }

// A filing is judged on the data, and on who is online or signed off, as they all stood at one
// moment. It holds a lock alone from before it asks who they are, and no change is made without a
// lock. The claims in changes.stet say that each lock is the right company's.
claim before paperwork.file(_, _, _, _, situation) inside locks.alone {
  any read_situation returned found { identical(situation, found) }
}

claim before saved_state.Database.change inside locks.alone, locks.with_others { true }

// Audits invoice numbering for gaps and conflicts.
data Options is cli.Cli {
  listen: net.Address,  // where clients connect
  tokens: cli.File,  // who may sign in
  data: cli.File,  // the folder that holds the saved events
  min_jump: JumpSize = defaults.min_jump,  // how many skipped numbers make a jump
  overdue_after: Grace = defaults.overdue_after,  // how long until a gap is overdue
  max_ranges: Size = defaults.max_ranges_per_company,  // for each company
  max_registers: Size = defaults.max_registers_per_company,  // for each company
  max_connections: ConnectionLimit = defaults.max_connections_per_company,  // for each company
}

fn Options.policy(self) -> Policy {
  Policy {
    min_jump: @min_jump,
    overdue_after: @overdue_after,
    max_ranges_per_company: @max_ranges,
    max_registers_per_company: @max_registers,
    max_connections_per_company: @max_connections,
  }
}

fn listen(address: net.Address, settings: listener.Options, clients: Access, rules: Policy) {
  has_listened = listener.serve(
    address.host,
    address.port,
    settings,
    port => Console.line("listening on {address.line_with_port(port)}"),
    connection => talk.handle_connection(edit connection, clients, rules),
    talk.send_goodbye,
  )
  if not has_listened { tasks.quit(1) }
}

// The exit code is 2 for a bad option, 3 if the data is in use, 4 if it's damaged, and 1 for any
// other failure.
fn main() { run(talk.options) }

fn run(settings: listener.Options) {
  system.private_file_modes()  // so that this machine's other users can't read what it saves
  options = cli.read<Options>("gap-audit")
  clients = access.load(options.tokens.path())
  rules = options.policy()
  with saved_state.Store = saved_state_disk.open_in(database, options.data.path()),
      Presence = Connections(rules.max_connections_per_company) {
    database.upkeep().run(() => listen(options.listen, settings, clients, rules))
  }
}
