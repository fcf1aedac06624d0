ul: li+;                  // A list holds one or more items.
li: (a | p)*;             // An item holds links and paragraphs.
p: (#text | a)*;          // A paragraph holds text and links.
a: transparent, never a;  // A link holds what its parent may, but no link at any depth.
