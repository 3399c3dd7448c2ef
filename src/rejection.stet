// Why a request was rejected. The client gets "ERR" and the case's name.
pub type Rejection =
  | unknown  // There's no such command for this kind of client.
  | bad      // An argument is missing, extra, malformed or out of range.
  | denied   // The client hasn't signed in, or its token is wrong.
  | later    // Too many wrong tokens were tried, or a company or register has too many connections.
  | missing  // There's no such filing, or no event for that company, series or register.
  | quota    // The company has too many ranges or registers.
  | wide     // The event or the filing covers too much, and has to be sent in parts.
  | unsafe   // The filing has a number that isn't proposed for voiding.
  | closed   // The filing has already been closed some other way.
