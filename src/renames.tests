fn header_of(line: Str) -> Header {
  Header { names: line.split(',').map(name => Text(name)), separator: ',' }
}

fn parsed(texts: [Text]) -> List<Rename> {
  before = header_of("date,name,net,vat,note,note,,a=b")
  parse(texts, before, header_of("date,customer,net=gross-vat,VAT amount,memo,memo,"))
}

test "a rename is split at its first =, and spaces around its names don't count" {
  expect parsed([]) == []
  expect parsed([" vat = VAT amount ", "net=net=gross-vat"])
    == [Rename { from: "vat", to: "VAT amount" }, Rename { from: "net", to: "net=gross-vat" }]
}

test "a rename that doesn't fit the headers is refused" {
  (text, reason) = each(
    ("name", "it has no =. Write it as OLD=NEW"),
    ("", "it has no =. Write it as OLD=NEW"),
    (" =customer", "a name is empty"),
    ("name= ", "a name is empty"),
    ("Name=customer", `"Name" isn't in the old header exactly once`),
    ("note=customer", `"note" isn't in the old header exactly once`),
    ("a=b=customer", `"a" isn't in the old header exactly once`),
    ("date=customer", `"date" is still in the new header`),
    ("date=date", `"date" is still in the new header`),
    ("vat=VAT  amount", `"VAT  amount" isn't in the new header exactly once`),
    ("name=memo", `"memo" isn't in the new header exactly once`),
    ("name=date", `"date" was already in the old header`),
  )

  expect parsed([text]) fails refusal and refusal.message() == "\"{text}\": {reason}"
}

test "two renames can't share a name" {
  start: List<Text> = ["name=customer", "net=net=gross-vat"]
  expect parsed(start + [each("name=VAT amount", " name = customer")]) fails Refusal {
    problem: :same_from("name"),
    ..,
  }

  expect parsed(start + ["vat=customer"]) fails Refusal {
    text: "vat=customer",
    problem: :same_to("customer"),
  }
}
