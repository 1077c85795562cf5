import ./examples { outcome }

test "a rep is the same person however their name is spaced" {
  expect outcome(
    "Rep,Quarter,Quota\nAnn Lee,Q1,9\nAnn  Lee,Q2,9",
    "Deal,Rep,Quarter,Amount\nAcme,{each("Ann Lee", "Ann\u{a0}Lee")},Q1,3\nBolt,Ann  Lee,Q2,8",
  ) == ["Ann Lee Q1 900 Acme=300", "Ann Lee Q2 900 Bolt=800"]
}

test "a mark of direction doesn't make two deals' names differ" {
  expect outcome("Rep,Q1\nBo,9", "Deal,Rep,Quarter,Amount\nAcme,Bo,Q1,1\nAcme\u{200e},Bo,Q1,1")
    == ["Bo Q1 900 Acme (line 2)=100 Acme (line 3)=100"]
}

test "nothing that can't be seen in a name changes what's read" {
  sheet = "Deal,Rep,Quarter,Amount\nZoé Lee,Zoé Lee,Q1,1\n"
  expected = outcome(sheet + "Zoé Lee,Zoé Lee,Q2,2", sheet + "Zoé Lee,Zoé Lee,Q2,2")
  for code in 0..0x110000 {
    c = Char.of(code) else continue
    if not c.is_space() and not unicode.is_default_ignorable(c) { continue }
    for name in ["{c}Zoé Lee", "Zoé{c} Lee", "Zoé {c}Lee", "Zoé Lee{c}"] {
      disguised = sheet + "\"{name}\",\"{name}\",Q2,2"
      expect outcome(disguised, disguised) == expected
    }
  }
}

test "a name keeps the joiners that shape its letters or its emoji" {
  name = each("علی\u{200c}رضا", "👩\u{200d}🔬", "❤\u{fe0f}\u{200d}🔥")
  expect outcome("Rep,Q1\n{name},9", "Deal,Rep,Quarter,Amount\n{name},{name},Q1,1")
    == ["{name} Q1 900 {name}=100"]
}
