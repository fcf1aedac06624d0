#!/bin/sh
# Runs the built program, $PROGRAM, on the example site and on large ones.
set -eu
examples=$(dirname "$0")/../examples

# Checks a file against the HTML rules, and expects an exit code and a last line of output.
check() {
  code=0
  "$PROGRAM" "$examples/html.rules" "$1" > out || code=$?
  if [ "$code" != "$2" ] || [ "$(tail -n 1 out)" != "$3" ]; then
    echo "$1: expected exit code $2 and '$3', but got $code and '$(tail -n 1 out)'"
    exit 1
  fi
}

expect_text() {
  grep -qF -- "$1" out || { echo "expected '$1' in the output"; exit 1; }
}

check "$examples/news.html" 1 '3 problems'
expect_text "news.html:25:3: <ul> can end without a required <li>"
expect_text "news.html:27:7: <h3> can follow <h1>, which skips <h2>"
expect_text "news.html:27:29: <a> can't be anywhere inside <a>"

sed -e 's/#each/#each+/' -e 's/h3/h2/g' -e 's|<a href={author.url}>{author.name}</a>|<b>{author.name}</b>|' \
  "$examples/news.html" > mended.html
check mended.html 0 'no problems'

# The byline is mended by a prop, as README.md shows.
sed -e 's|name="Byline">|&<prop name="linked" default="true"/>|' -e 's/#if author.url/& \&\& linked/' \
  -e 's/<Byline /&linked={false} /' "$examples/news.html" > unlinked.html
check unlinked.html 1 '2 problems'
expect_text "prop linked: true | false, default true"

# HTML wants each of these directly in its parent. A link may still go around the whole.
cat > linked.html <<'END'
<page name=Linked>
  <figure><a><img><figcaption/></a></figure>
  <details><summary/><a><summary/></a></details>
  <fieldset><a><legend/></a></fieldset>
  <a><figure><figcaption/></figure></a>
</page>
END
check linked.html 1 '3 problems'
for tag in figcaption summary legend; do expect_text "<$tag> isn't permitted in <a>"; done

# A link inside a link, with 10,000 slots between them.
awk 'BEGIN {
  print "<component name=L0><a><slot/></a></component>"
  for (n = 0; n < 10000; n++) printf "<component name=L%d><L%d><slot/></L%d></component>\n", n + 1, n, n
  print "<page name=Deep><L10000><a/></L10000></page>"
}' > deep.html
check deep.html 1 '1 problem'
[ "$(grep -c 'inside <a>, must never contain' out)" = 10001 ]
[ "$(grep -c '<slot>$' out)" = 10001 ]

# A page with 20,000 cards, of which only the last is wrong.
awk 'BEGIN {
  print "<component name=Card><li><a><slot/></a></li></component><page name=Wide><ul>"
  for (n = 0; n < 20000; n++) print "<Card>{#if x}<p>story</p>{/if}</Card>"
  print "<Card><li/></Card></ul></page>"
}' > wide.html
check wide.html 1 '1 problem'
expect_text "wide.html:20002:7: <li> isn't permitted in <a>"

# A recursive renderer of 40 kinds of block, which passes three slots down. It needs about a second.
awk 'BEGIN {
  split("section article aside header footer form a div nav blockquote", tags)
  for (n = 0; n < 3; n++) passed = passed "<fill slot=x" n "><slot name=x" n "/></fill>"
  blocks = "{#each blocks}<Block>" passed "</Block>{/each}"
  print "<component name=Block>{#if text}<p>text</p>"
  for (n = 0; n < 3; n++) print "{:else if x}<slot name=x" n "/>"
  for (n = 0; n < 40; n++)
    print "{:else if kind}<K" n "><h2/>" blocks "<fill slot=side>" blocks "</fill></K" n ">"
  print "{/if}</component>"
  for (n = 0; n < 40; n++) {
    tag = tags[n % 10 + 1]
    print "<component name=K" n "><" tag "><slot/><div><slot name=side/></div></" tag "></component>"
  }
}' > blocks.html
code=0
timeout 20 "$PROGRAM" "$examples/html.rules" blocks.html > out || code=$?
[ "$code" = 1 ] || { echo "blocks.html: expected exit code 1 within 20 s, but got $code"; exit 1; }
expect_text "<form> can't be anywhere inside <form>"
[ "$(grep -c 'inside <form>, must never contain' out)" = 11 ]

# A recursive component with 256 combinations, each of which can use all the others, and a page that
# uses it 500 times. Half of them put the last fill in a link. It needs about 2 s.
awk 'BEGIN {
  split("p blockquote section hr pre nav aside", tags)
  print "<component name=Tree><prop name=linked/>"
  for (n = 1; n <= 7; n++) print "<prop name=f" n "/>"
  for (n = 1; n <= 7; n++) print "{#if f" n "}<" tags[n] "/>{/if}"
  print "{#each xs}<div><Tree {...x}><slot/></Tree></div>{/each}"
  print "{#if linked}<a><slot/></a>{:else}<slot/>{/if}</component><page name=Forest>"
  for (n = 0; n < 500; n++) print "<Tree {...x}><p/></Tree>"
  print "<Tree linked={false}><a/></Tree></page>"
}' > props.html
check props.html 1 '1 problem'
expect_text "props.html:518:22: <a> can't be anywhere inside <a>"
expect_text "emits: p? blockquote? section? hr? pre? nav? aside? div* ([default] | a)"

# A guard with 10,000 later branches. Only the last can be empty, since it binds the name again.
awk 'BEGIN {
  list = "<ul>{#each tags as tag}<li>{tag}</li>{/each}</ul>"
  print "<page name=Guarded>{#if !tags.length}"
  for (n = 0; n < 9999; n++) print "{:else if !list" n ".length}" list
  print "{:else}{#each groups as tags}" list "{/each}{/if}</page>"
}' > guarded.html
check guarded.html 1 '1 problem'
expect_text "guarded.html:10001:30: <ul> can end without a required <li>"

# An optional <h1> that's 20,000 slots deep, and 20,000 paragraphs before the <h2>.
awk 'BEGIN {
  print "<component name=L0><slot/></component>"
  for (n = 0; n < 20000; n++) printf "<component name=L%d><L%d><slot/></L%d></component>\n", n + 1, n, n
  print "<page name=Far><L20000>{#if title}<h1/>{/if}</L20000>"
  for (n = 0; n < 20000; n++) print "{#if ad}<p/>{/if}"
  print "<h2/></page>"
}' > far.html
check far.html 1 '1 problem'
expect_text "{#if title} is false"
[ "$(grep -c ' is false$' out)" = 1 ]
[ "$(grep -c '<slot>$' out)" = 20001 ]
