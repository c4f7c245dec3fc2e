// How an email address is shown to operators, who go by it before they hand over a copy.
import smtp

// Returns an address in ASCII, so that no letter from another alphabet can pass for a Latin one.
// The domain is as mail is sent to it. Whatever mail has no ASCII form for is spelled out as in
// RFC 6533, which can't be taken for another address, since none has a backslash.
pub fn in_ascii(address: Str) -> Text {
  claim result.bytes.is_ascii()

  (name, some(domain)) = address.cut('@') else return spelled_out(address)
  spelled_out("{name}{at_domain(domain)}")
}

// The library only converts the domain of an address that's ASCII before its @.
fn at_domain(domain: Str) -> Text {
  stand_in = smtp.Address.parse_international("a@{domain}") else return "@{domain}"
  stand_in.with_ascii_domain().as_str()[1..]
}

fn spelled_out(text: Str) -> Text {
  claim result.bytes.is_ascii()

  var ascii = ""
  for c in text.chars {
    if Int(c) < 128 { ascii.push_char(c) } else { ascii.add("\\x\{{Int(c).hex(2).upper_ascii()}}") }
  }

  ascii
}

expect in_ascii("zoë@münchen.example") == `zo\x{EB}@xn--mnchen-3ya.example`
expect in_ascii("bo@\u{ff45}xample.com") == `bo@\x{FF45}xample.com`
