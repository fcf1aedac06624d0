import ./markup_parser

// Remembers the first four top-level elements.
data Spelling { letters: Text }

Spelling is Watcher {
  fn inside(self, _rules: Rules, _tag: Tag) -> List<Spelling> { [self] }
  fn after(self, _rules: Rules, tag: Tag, _inner: Spelling) -> Spelling { @with_letter(tag) }
  fn after_unknown(self, _rules: Rules, _slot: Text) -> List<Spelling> { [@with_letter("?")] }
}

fn Spelling.with_letter(self, letter: Str) -> Spelling {
  Spelling { letters: "{@letters}{letter}".first_bytes(4) }
}

// Returns what A can spell.
fn spellings(a: Str, b: Str = "") -> List<Text> {
  text = "<component name=A>{a}</component><component name=B>{b}</component>"
  parsed = markup_parser.parse("f", text)
  no_rules = Rules(Map(), Map())
  found = explore(no_rules, parsed, :unknown, _ => Spelling { letters: "" })
  ends = copy found.chart.root_ends()["A"]
  ends.map(end => copy found.state_at(end).letters).sorted()
}

test "conditions and loops" {
  expect spellings(`{#if x}<a/>{:else}<b/>{/if}{#if x}<c/>{/if}`) == ["a", "ac", "b", "bc"]
  expect spellings(`{#each x}<a/><b/>{/each}`) == ["", "ab", "abab"]
  expect spellings(`{#each+ x}<a/><b/>{/each}`) == ["ab", "abab"]
}

test "a slot renders its fill, or else its fallback" {
  expect spellings("<B><a/></B><B/>", "<slot><f/></slot><b/>") == ["abfb"]
  expect spellings("<B><slot/></B>", "<b/><slot/>") == ["b?"]
}

test "two uses of a component don't mix their fills" {
  expect spellings(`{#if x}<B><a/></B><a/>{:else}<B><b/></B><b/>{/if}`, "<slot/>") == ["aa", "bb"]
}

test "a recursion stays balanced" {
  expect spellings(`{#if x}<a/><A/><b/>{/if}`) == ["", "aaaa", "aaab", "aabb", "ab"]
}

test "a recursion can double its fill" {
  expect spellings("<B><a/></B>", `{#if x}<slot/>{:else}<B><slot/><slot/></B>{/if}`)
    == ["a", "aa", "aaaa"]
}

test "conditions on a prop agree, and other parts are chosen afresh" {
  expect spellings(`<prop name=x/>{#if x}<a/>{:else}<b/>{/if}{#if x}<c/>{/if}`) == ["ac", "b"]
  expect spellings(`<prop name=x/>{#if x && y}<a/>{:else if !x}<b/>{/if}{#if x && y}<c/>{/if}`)
    == ["", "a", "ac", "b", "c"]
}

const either_letter = `<prop name=x/>{#if x}<a/>{:else}<b/>{/if}<slot/>{#if x}<a/>{:else}<b/>{/if}`

test "an unknown prop is chosen once each time that the use renders" {
  expect spellings(`<B x={y}><c/></B>`, either_letter) == ["aca", "bcb"]
  expect spellings(`{#each+ ys}<B {x}/>{/each}`, either_letter)
    == ["aa", "aaaa", "aabb", "bb", "bbaa", "bbbb"]
}

test "a name means the prop of the definition where it's written" {
  expect spellings(`<prop name=x/><B x={!x}>{#if x}<c/>{/if}</B>`, either_letter) == ["aa", "bcb"]
  expect spellings(`<B x>{#if x}<c/>{/if}</B>`, either_letter) == ["aa", "aca"]
  expect spellings(`<prop name=x/><B x/>`, `<prop name=x/><slot>{#if x}<a/>{/if}</slot>`)
    == ["a", "a"]
}

test "a recursion can count with a prop" {
  counter = `<prop name=n values="0 1 2 3"/>{#if n > 0}<b/><B n={n - 1}/>{/if}`
  expect spellings(`<B n={3}/>`, counter) == ["bbb"]
}
