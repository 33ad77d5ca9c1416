// Works out whether a mail client meets the condition in a comment such as <!--[if gte mso 9]>.
import scan { Scanner }

pub data Client {
  mso: Int?,            // Outlook's version, if it's Outlook.
  ie: Int?,             // Internet Explorer's version, if that's what shows its messages.
  meets_unknown: Bool,  // Its answer to a feature that we don't know, or a condition we can't read.
}

// Outlook 2007 and later show messages with Word. Earlier ones, and some other clients, use
// Internet Explorer. Nothing else obeys conditions.
pub fn all_clients() -> List<Client> {
  var clients = List<Client>()
  for meets_unknown in [true, false] {
    for mso in [12, 14, 15, 16] { clients.push(Client { mso, ie: none, meets_unknown }) }
    for ie in 5..=9 {
      for mso in [some(9), some(10), some(11), none] {
        clients.push(Client { mso, ie, meets_unknown })
      }
    }
  }

  clients
}

const max_depth = 50  // This protects the stack. A deeper condition is tried both ways.
const letters = ascii_set_where(c => c is 'a'..='z')
const digits = ascii_set("0123456789")

pub fn Client.meets(self, condition: Str) -> Bool {
  lower = condition.lower_ascii()
  var scanner = scan.new(lower)
  if @read_any(edit scanner, 0) is some(is_met) and scanner.skip_to_token() is none {
    is_met
  } else {
    @meets_unknown
  }
}

// Each of these returns whether the client meets what it read, or none if that's malformed.

fn Client.read_any(self, edit scanner: Scanner, depth: Int) -> Bool? {
  var is_met = false
  loop {
    if try @read_all(edit scanner, depth) { is_met = true }
    if not scanner.eat_token("|") { return is_met }
  }
}

fn Client.read_all(self, edit scanner: Scanner, depth: Int) -> Bool? {
  var is_met = true
  loop {
    if not try @read_one(edit scanner, depth) { is_met = false }
    if not scanner.eat_token("&") { return is_met }
  }
}

fn Client.read_one(self, edit scanner: Scanner, depth: Int) -> Bool? {
  if depth > max_depth { return none }
  if scanner.eat_token("!") { return not try @read_one(edit scanner, depth + 1) }
  if not scanner.eat_token("(") { return @read_test(edit scanner) }
  is_met = try @read_any(edit scanner, depth + 1)
  if scanner.eat_token(")") { is_met } else { none }
}

// Reads a test such as `mso`, `mso 15` or `gte mso 9`.
fn Client.read_test(self, edit scanner: Scanner) -> Bool? {
  first = scanner.eat_word(letters)
  feature = if first is "lt" | "lte" | "gt" | "gte" { scanner.eat_word(letters) } else { first }
  number = scanner.eat_word(digits).to_int()
  version: Int? = match feature {
    "mso" => @mso
    "ie" => @ie
    "vml" => 1
    "true" => return true
    "false" => return false
    "" => return none
    else => return @meets_unknown
  }

  actual = version else return false
  wanted = number else return true
  match first {
    "lt" => actual < wanted
    "lte" => actual <= wanted
    "gt" => actual > wanted
    "gte" => actual >= wanted
    else => actual == wanted
  }
}
