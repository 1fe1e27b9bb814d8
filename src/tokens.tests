fn spaced(text: Str) -> Text { split(text).join(" ") }

test "case, spacing and kinds of punctuation don't matter" {
  expect spaced("  Can I   FREEZE “gravy”?") == "can i freeze gravy ,"
  expect spaced("Don’t; won't - gluten-free (really)") == "don't , won't , gluten free , really ,"
  expect spaced("JALAPEN\u{303}O") == spaced("jalapeño")
}

test "a number is one token, apart from its unit" {
  expect spaced("12-lb, 350°F, 1.5kg, 1,000 g.") == "12 -# lb , 350 ° f , 1.5 kg , 1,000 g ,"
  expect spaced("1 1/2, 1½, 1 1\u{2044}2, .5") == "1 1/2 , 1 1/2 , 1 1/2 , .5"
}

test "marks that could change a quantity or an ingredient are kept" {
  expect spaced("-18C, – 18C, -.5") == "{minus} 18 c , - 18 c , {minus} .5"
  expect spaced("1-2 cups") == "1 - 2 cups"
  expect spaced("9\" or 9'") == "9 \" or 9 '"
  expect spaced("two-three, two three-pound") == "two -# three , two three -# pound"
  expect spaced("no—sugar, 1—2") == "no , sugar , 1 - 2"
  expect spaced("2% milk, 2:1") == "2 % milk , 2 :# 1"
  expect spaced("use.5 cups") == "use .# 5 cups"
  expect spaced("A2, a 2, B2") == "a {joint} 2 , a 2 , b 2"
  expect spaced("1 T or 1 t") == "1 T or 1 t"
  expect spaced("roast 🦃") == "roast 🦃"
  expect spaced("pâté") != spaced("pâte")
}

test "no digit is ever lost" (text: Text) {
  digits = text.bytes.count(byte => byte.is_digit())
  expect spaced(text).bytes.count(byte => byte.is_digit()) >= digits
}
