test "a link dials the one number that's written, however it's laid out" {
  (start, dialed) = each(
    ("0", "0"),
    ("(0)", "0"),
    (" (0) ", "0"),
    ("+44 ", "+44"),
    ("+44 (0)", "+44"),
    ("(+44) (0) ", "+44"),
    ("0044 (0)", "0044"),
    ("011 44 (0)", "01144"),
  )

  gap = each("", " ", "-", ".")
  written: Text = "{start}1631{gap}555{gap}010"
  expect to_dial(written) == "{dialed}1631555010"

  between = each(" ", " - ", " / ", ", ", " or ")
  expect to_dial("{written}{between}07700{gap}900123") is none
}
