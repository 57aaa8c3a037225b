// Turns what someone typed or pasted into an address that's safe to link to.
import unicode

// Returns none unless it's a web address, an email address or a phone link.
pub fn read_address(typed: Str) -> Text? {
  href = try safe_href(with_scheme(unicode.trim(typed)))
  (scheme, some(rest)) = href.cut(':') else return none
  host = href.host_and_port()
  is_usable = match scheme.lower_ascii() {
    "http" | "https" => host.has('.') and not host.has('%')
    "mailto" | "tel" => not rest.is_empty()
    else => false
  }

  if is_usable { "{href}" } else { none }
}

// A saved address is checked again as it's used, since a backup may have been edited by hand.
pub fn link_to(saved: Str) -> Href? {
  if saved.is_empty() { none } else { safe_href(saved) }
}

fn with_scheme(typed: Str) -> Text {
  // A colon that comes after a dot belongs to a port or the like, and not to a scheme.
  if typed.cut('.').0.has(':') { return typed }
  if is_email_address(typed.cut('?').0) { "mailto:{typed}" } else { "https://{typed}" }
}

fn is_email_address(text: Str) -> Bool {
  (name, some(domain)) = text.cut('@') else return false
  not name.is_empty() and domain.has('.') and not text.bytes.any(it => it is ' ' | '/' | '#')
}

expect read_address(" example.com/@noor ") == "https://example.com/@noor"
expect read_address("HTTP://example.com/a b?c=1&d=é") == "HTTP://example.com/a%20b?c=1&d=é"
expect read_address("noor@example.com") == "mailto:noor@example.com"
expect read_address("tel:+15550100") == "tel:+15550100"
expect read_address("bücher.example/straße") == "https://bücher.example/straße"

expect read_address(each("", "my shop", "my shop.com", "shop", "/shop", "https://", "mailto:"))
  is none

expect read_address(each("javascript:alert(1)", "JavaScript://a.b/%0aalert(1)", "data:text/html,a"))
  is none

expect read_address(each("@noor", "@noor.kitchen", "noor@", "me @ home.com")) is none
expect read_address("example.com?ref=@noor") == "https://example.com?ref=@noor"
expect read_address("\u{a0}example.com\u{a0}") == "https://example.com"

test "a web address means the same without its https://" {
  site = each("example.com", "www.example.com:8080")
  rest =
    "{each("/", "?", "#")}{each("", "@noor", "to=noor@example.com", "t=1:30", "https://a.b/c")}"
  expect read_address(site + rest) == "https://{site}{rest}"
}
