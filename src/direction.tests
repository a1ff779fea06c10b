import unicode

// By Unicode 17, these are all the scripts that run from right to left.
const right_to_left_scripts = """
  Adlm Arab Armi Avst Chrs Cprt Elym Gara Hatr Hebr Hung Khar Lydi Mand Mani Mend Merc Mero Narb
  Nbat Nkoo Orkh Ougr Palm Phli Phlp Phnx Prti Rohg Samr Sarb Sidt Sogd Sogo Syrc Thaa Yezi
  """

test "a letter turns text exactly when its script runs from right to left" {
  scripts = Set.of(right_to_left_scripts.words().map(label => "{label}"))
  for code in 0..0x20000 {
    c = Char.of(u32(code)) else continue
    if unicode.is_letter(c) and unicode.script(c) != :common {
      expect turns_text(c) == scripts.has(unicode.script(c).label)
    }
  }
}

// Digits of Arabic, Hanifi Rohingya and N'Ko, the tatweel, and some punctuation.
expect turns_text(
  each('\u{660}', '\u{669}', '\u{10d30}', '\u{7c0}', '\u{640}', '\u{61f}', '\u{5be}')
)

// A Persian digit, the Arabic comma, a Hebrew vowel, and what's next to the blocks.
expect not turns_text(each('\u{6f4}', '\u{60c}', '\u{5b8}', '\u{58f}', '\u{900}', '\u{fe0f}', '👩'))
