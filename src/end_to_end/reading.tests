// Markup that could hide a tag from the check.
import server/scenarios
import ./harness { expect_no_problems, expect_refusal, figure_rules, page_with }

test "a mistyped or foreign directive can't hide a skipped heading" with scenarios {
  (body, reason) = each(
    (`<h1/>{#if x}<h2/>{else}<h3/>{/if}`, `site.html:2:18: {else} can't be checked`),
    (`<h1/>{{#if x}}<h2/>{{/if}}<h3/>`, `site.html:2:6: {{#if}} can't be checked`),
    (`<h1/>{% if x %}<h2/>{% endif %}<h3/>`, `site.html:2:6: {%} can't be checked`),
  )
  expect_refusal(page_with(body), reason)
}

test "two textareas can't hide a link in a link" with scenarios {
  site = page_with("<textarea><!--</textarea><a><a>x</a></a><textarea>--></textarea>")
  expect_refusal(site, "site.html:2:11: <! inside <textarea> can't be checked")
}

test "two regular expressions can't hide a link in a link" with scenarios {
  code = `{(() => { if (x) /"/.test(s) })()}`
  expect_refusal(
    page_with("{code}<a><a>x</a></a>{code}"),
    "site.html:2:19: after a division, a string that holds } can't be checked",
  )
}

test "stray braces can't hide a void element" with scenarios {
  site = page_with(
    [
      `<p>{i < col && x} {i<input.length} {"<hr>"}</p>`,
      "<p>Type \{ to open a block <hr>{each(" ", "\n")}and } to close it</p>",
    ].join("\n")
  )
  reason = "site.html:3:27: markup inside \{…} can't be checked"
  expect_refusal(site, reason)
}

test "stray braces in two attributes can't hide a link in a link" with scenarios {
  site = page_with(
    [
      `<input pattern="[0-9]{3}"><p>{s.replace(/[(]/, "]")}</p>`,
      `<input pattern="[^{]*"><a><a>x</a></a><input pattern="[^}]*">`,
    ].join("\n")
  )
  reason = "site.html:3:19: a \{…} whose brackets don't pair up can't be checked"
  expect_refusal(site, reason)
}

test "an empty file, and what only resembles a refused input, still pass" with scenarios {
  site = `<component name="Title"><title><slot/></title></component>` + page_with(
    [
      `<Title>{{ title }} {elsewhere} {end} {format(day)}</Title>`,
      `<textarea>{#if draft}{draft}{/if}</textarea><!-- fine here -->`,
      `<a><figure><img width={(a + b) / 2 + "px"}>`,
      "<figcaption>\{n / 2 + ` of $\{total}`} \{\"}\"}</figcaption></figure></a>",
    ].join("\n")
  )
  expect_no_problems(site, figure_rules)
}
