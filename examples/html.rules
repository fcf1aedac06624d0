// Content rules for everyday HTML. They're stricter than the standard in a few places: a list needs
// an item, and a table needs a row.

@heading = h1 h2 h3 h4 h5 h6;
@interactive = a button details input label select textarea;
@phrasing = #text a abbr b br button cite code em i img input label mark picture q script select
  small span strong sub sup textarea time;
@flow = @phrasing @heading article aside blockquote details div dl fieldset figure footer form
  header hr main nav ol p pre section table ul;

html: head body;
head: (meta | link | script | style)* title (meta | link | script | style)*;
title: #text;
br col hr img input link meta script source style: empty;

body main div section blockquote li dd td figcaption: @flow*;
article aside nav: @flow*, never main;
header footer: @flow*, never header footer main;
h1 h2 h3 h4 h5 h6 p pre: @phrasing*;
abbr b cite code em i mark q small span strong sub sup time: @phrasing*;
a: transparent @flow, never @interactive;

ul ol: li+;
dl: (dt+ dd+)+;
dt th: @flow*, never @heading header footer article aside nav section;
figure: figcaption @flow* | @flow* figcaption?;
picture: source* img;
details: summary @flow*;
summary legend: (@phrasing | @heading)*;

table: caption? colgroup* thead? (tbody+ | tr+) tfoot?;
caption: @flow*, never table;
colgroup: col*;
thead tbody tfoot: tr+;
tr: (td | th)+;

form: @flow*, never form;
fieldset: legend? @flow*;
label: @phrasing*, never label;
button: @phrasing*, never @interactive;
select: (option | optgroup)+;
optgroup: option+;
option textarea: #text?;
