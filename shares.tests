import ./tests/helpers { xs }

fn share(a: Str, b: Str) -> Int { between(Prompt.of(a, ""), Prompt.of(b, "")) }

test share {
  "fi", "fi"    => 1000
  "", ""        => 1000
  "fi", "fil"   => 375
  "fi", "file"  => 300
  "file", "fi"  => 300
  "", "file"    => 100
  "fil", "fin"  => 0
  "ile", "file" => 0
}

test "case, outer spaces and the encoding of accents don't matter" {
  expect share(" Git ", "git") == full_share
  expect share("CAFÉ", "cafe\u{301}") == full_share
  expect share("\u{a0}straße\u{3000}", "STRASSE") == full_share
  expect share("ΟΣ", "οσα") == share("fi", "fil")
}

test "inner spaces, punctuation and the 500th character all matter" {
  expect share("git log", each("gitlog", "git-log", "git  log")) == 0
  long = xs(499)
  expect share(long + "a", long + "b") == 0
  expect share(xs(99), long) == 100
  expect share("", long) == 1
  expect share("", long + "x") == 0
}

test "contexts are compared exactly" {
  other = each("Café", " café", "cafe\u{301}", "caf", "")
  expect between(Prompt.of("fi", "café"), Prompt.of("fi", other)) == 250
}

test "lengths are counted in characters, and an accent is one of its own" {
  expect share("ок", "окно") == share("fi", "file")
  expect share("фа", "файл") == share("fi", "files")
}

test "a character that's still being composed is a prefix of the finished one" {
  expect share("하", "한") == 375
  expect share("cafe", "café") == 416
}

test "a mark that's stored before an earlier one, or a dotless i, makes another query" {
  expect share("viê", "việt") == 0
  expect share("I", "ı") == 0
}

test "a pick counts a quarter as much in another context" {
  expect between(Prompt.of("fi", "editor"), Prompt.of("fi", "terminal")) == 250
  expect between(Prompt.of("fi", "editor"), Prompt.of("file", "terminal")) == 75
}

test "sharing is the same both ways, and a longer query gets less" (query: Text, more: Text) {
  longer = query + more
  expect share(query, longer) == share(longer, query)
  expect share(query, longer) == full_share or share(query, longer) <= full_share / 2
}
