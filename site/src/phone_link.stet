// A skipper's number, which a phone can dial.

pub view PhoneLink(phone: Str) {
  if to_dial(phone) is some(number) {
    <a class="phone" href={address_for(number)}>{phone}</a>
  } else {
    {phone}
  }
}

// A plus sign in a hole would be escaped, which not every phone can dial.
fn address_for(number: Str) -> Href {
  if number.strip_prefix("+") is some(digits) { "tel:+{digits}" } else { "tel:{number}" }
}

// No country's numbers are longer, so more digits are likely to be two numbers.
const most_digits = 15

// Returns none for anything but one plain number, since its digits alone would ring someone else.
fn to_dial(phone: Str) -> Text? {
  // A (0) that follows a country's code isn't dialed.
  is_national = phone.trim().starts_with("(0)")
  var number = ""
  for character in phone.replace("(0)", if is_national { "0" } else { "" }).chars {
    match character {
      '0'..='9' => number.push_char(character)
      '+' if number.is_empty() => number.push_char(character)
      ' ' | '-' | '.' | '(' | ')' => {}
      else => return none
    }
  }

  if 1 <= number.bytes.count(byte => byte.is_digit()) <= most_digits { number } else { none }
}

expect to_dial("+44 (0)1631 555-010") == "+441631555010"
expect to_dial("(907) 555 0142") == "9075550142"
expect to_dial("07700 900123 or VHF 16") is none
expect to_dial("0044 (0)1631 555010") == "00441631555010"
expect to_dial("07700 900123  01631 555010") is none
