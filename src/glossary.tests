import /tests/desk { entry }

// Returns the text with brackets around each term that's found.
fn marked(text: Str, names: List<Text> = []) -> Text {
  glossary = Glossary.new(["文件", "文件夹", "软件", "件数"].map(term => entry(term, "甲")), names)
  var out = copy text
  for found in reverse glossary.find_terms(text) {
    out.insert(found.span.end, "]")
    out.insert(found.span.start, "[")
  }

  out
}

test "the first term wins, and then the longest" {
  expect marked("") == ""
  expect marked("软件文件夹的文件数") == "[软件][文件夹]的[文件]数"
}

test "a term that touches a protected name is left out" {
  expect marked("金山软件的软件", ["金山软件"]) == "金山软件的[软件]"
  expect marked("微软件", ["微软"]) == "微软件"
  expect marked("微软软件微软", ["微软"]) == "微软[软件]微软"
}

test "a name protects its text even if it overlaps another name" {
  expect marked("金山软件", ["金山", "山软"]) == "金山软件"
}

test "a term that's left out doesn't hide another" {
  expect marked("文件夹子公司", ["夹子公司"]) == "[文件]夹子公司"
  expect marked("微软件数", ["微软"]) == "微软[件数]"
}

test "a term isn't found in part of a character" {
  expect marked("软件\u{e0100}，软件\u{301}，软件𠮷") == "软件\u{e0100}，软件\u{301}，[软件]𠮷"
}

test "a glossary may be empty" { expect Glossary.new([], []).find_terms("软件").is_empty() }

test "a wording that's listed twice counts once" {
  glossary = Glossary.new([Entry { term: "软件", wordings: ["軟體", "軟體"] }], [])
  expect glossary.entries[0].wordings == ["軟體"]
}

test "a glossary that can't be used is refused" {
  expect Glossary.new([entry("软件", "甲"), entry("软件", "甲")], []) fails :repeated_term("软件")
  expect Glossary.new([Entry { term: "软件", wordings: [] }], []) fails :no_wordings("软件")

  bad = each("", "软\n件", "软件\r", "\u{301}件", "件\u{600}")
  expect Glossary.new([entry(bad, "甲")], []) fails :not_a_phrase(_)
  expect Glossary.new([Entry { term: "软件", wordings: [bad] }], []) fails :not_a_phrase(_)
  expect Glossary.new([], [bad]) fails :not_a_phrase(_)
}

test "new terms, wordings and names come after the old ones, and repeats count once" {
  glossary = Glossary.new([entry("文件", "甲"), entry("软件", "甲")], ["微软"])
  more = Entry { term: "软件", wordings: ["乙", "甲", "软件"] }
  whole = glossary.extended(Glossary.new([entry("件数", "甲"), more], ["金山", "微软"]))
  expect whole.names == ["微软", "金山"]
  expect whole.entries == [
    entry("文件", "甲"),
    Entry { term: "软件", wordings: ["甲", "乙", "软件"] },
    entry("件数", "甲"),
  ]
}

test "a new name is refused if it's inside an old term or wording" {
  glossary =
    Glossary.new([entry("软件", "甲"), Entry { term: "文件夹", wordings: ["資料夾", "目錄"] }], [])
  name = each("文件夹", "文件", "夹", "料", "目錄")
  expect glossary.extended(Glossary.new([], ["金山", name])) fails GlossaryError.name_in_entry(name)
}

test "an old name may be repeated, and a new one may be inside an entry that comes with it" {
  glossary = Glossary.new([Entry { term: "苹果", wordings: ["Apple"] }], ["Apple"])
  given = Glossary.new(
    [Entry { term: "苹果", wordings: ["蘋果"] }, entry("蘋果派", "甲")],
    ["Apple", "蘋果"],
  )
  expect glossary.extended(given).names == ["Apple", "蘋果"]
}
