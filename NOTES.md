# Notes

## Open questions about the spec
None.

## Rules that must always hold
1. He never makes words up: every piece is an unbroken run of words from a real scrap.
2. Every line turns from one scrap into another, on a word that both contain. A line break isn't a
   join: each line has one join, and the next starts afresh.
3. I never hear the same stretch twice in a night, in one line or in two. A stretch is any three
   words in a row of a line as it's said, with the shared word once, so it may lie inside a piece or
   across the join. Capitals, punctuation and which scrap it came from make no difference. It never
   runs from one line into the next.
4. A scrap leaves the cart, whole, when it's used, and only then. My own sentences fall in.
5. Every scrap in a poem touches on what I said. When none remains he says so, and he never says so
   while one does. He says that nothing will join up only when these rules allow no line.
6. Any line of the night can be unpicked, and shows the scraps that it really came from.
7. He never cuts a word at its hyphen, or turns on a part of one. It's one word in joins, in
   stretches, in a piece's length and in `/unpick`.

## Other rules
- A scrap touches on what you said if it has a form of one of your words, or a word from the same
  paragraph of words/topics.txt. Small words, such as "the" and "today", don't count, though a line
  can turn on one. Nor do their forms, such as "today's". Only English has forms and topics.
- A word with hyphens, yours or a scrap's, counts as itself and as each part between them, with that
  part's forms and topics. A part counts for nothing if it's a small word or has fewer than three
  letters. Digits aren't letters, so "100-metre" doesn't touch on "100".
- Only hyphens make parts: "-", U+2010 and U+2011. A soft hyphen is an invisible character, and makes
  none.
- He doesn't tell a word's meanings apart, so "I had to leave" touches on gardens, through "leaves".
- A word's forms are those with -s, -ed or -ing, its contractions, and any in words/forms.txt. That
  leaves out forms that often mean something else, such as "rose" and "left".
- A join needs the very same word, apart from capitals, invisible characters and the kind of
  apostrophe or hyphen. It's said once, in the first scrap's spelling.
- A piece has three to nine words. So a scrap of one or two stays in the cart, and is never said.
- When the line that he'd have picked is ruled out, he finds another. He takes a clumsy first line
  over none, but ends a poem early rather than add one.
- Each of your sentences is a scrap of its own, and falls in after he has answered it, poem or not.
  Marks that come after the last space before a sentence, such as a quotation mark, are part of it.
- A sentence ends at any script's full stop, question mark or exclamation mark, even after an initial
  or inside a quotation. The period of "Dr.", "St." or "e.g." never ends one, and that of "a.m.",
  "p.m." or "etc." does only before a capital.
- Where a scrap has square brackets of its own, `/unpick` puts a longer run of them around the piece.
- Lines and scraps are numbered through the whole night.
- A line that starts with `/` is a command, and never falls into the cart. During a paste it's text,
  unless it's `/done` or `/quit`.
- Control characters and bytes that aren't UTF-8 are shown as U+FFFD.
- A generated sentence or item comes up again only after all the others of its kind have.
