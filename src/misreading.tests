import ./samples { widened }

fn damage_in(bytes: [u8]) -> Damage? {
  text = encoding.decode(bytes)
  find_damage(Rule {}, Vocabulary.new(), bytes, text, registry.decode_strings(text))
}

test "each kind of damage is told apart, whether it hides an alias or a string in hex" {
  line = each("file=REPORT~1.TXT\r\n", "\"p\"=hex(2):41,00\r\n")
  utf16 = widened("\u{feff}[files]\r\n", :utf16_le)
  expect damage_in(concat([line])) is none
  expect damage_in(concat([utf16, widened(line, :utf16_le)])) is none
  expect damage_in(concat(["[files]\r\n", widened(line, :utf16_le)])) == :wide_part
  expect damage_in(concat([utf16, line])) == :narrow_part
  expect damage_in(concat([utf16, "x\r\n", widened(line, :utf16_le)])) == :shifted_part
  expect damage_in(concat([utf16, "x\r\n", widened(line, :utf32_le)])) == :shifted_wide_part
}

test "a string in hex is doubted if it has an alias at the other width, or is broken" {
  value = `"p"=hex(2):41,7e,31,00`
  expect damage_in("REGEDIT4\r\n{value}") is none
  expect damage_in(value) == :hex_of_other_width
  expect damage_in("REGEDIT4\r\n{value},") == :broken_hex
}
