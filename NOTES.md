# Notes

## Open questions about the spec
- **What is a "stretch" of text?** Here it's three words in a row of one piece, whatever their
  capitals and punctuation. It counts as used even when another scrap has the same words, so pasting
  a note twice doesn't get it said twice. Words that meet across a join aren't a stretch, so one
  night can have both "two tickets for the train becomes ours" and "a sandwich for the train on
  purpose". Forbidding that would leave him fewer lines.
- **Is a line break a join?** Here it isn't. Each line has one join, and the next line starts afresh.
- **Does the rest of a used scrap stay?** Here it doesn't: the whole scrap leaves the cart.
- **Must every scrap in a poem touch on what you said?** Here it must. If some do but he can't join
  them, he says that, and doesn't pad the poem with others.
- **Does a part of a word touch on anything?** Here it doesn't. "rain-soaked", the mistyped "bus.It"
  and a clause of Chinese are one word each. Matching parts would also link "e-mail" to "e-bike".
- **Should he tell a word's meanings apart?** Here he goes by stems alone, so "I had to leave"
  touches on gardens, through "leaves". Dropping such words from the topics would lose true matches.

## Rules that must always hold
1. He never makes words up: every piece is an unbroken run of words from a real scrap.
2. Every line turns from one scrap into another, on a word that both contain.
3. No stretch of text is used twice.
4. A scrap leaves the cart when it's used, and only then. My own sentences fall in.
5. A poem is made of scraps that touch on what I said. When none remains he says so, and he never
   says so while one does. He says that nothing will join up only when these rules allow no line.
6. Any line of the night can be unpicked, and shows the scraps that it really came from.

## Other rules
- A scrap touches on what you said if it has a form of one of your words, or a word from the same
  paragraph of words/topics.txt. Small words, such as "the" and "today", don't count, though a line
  can turn on one. Nor do their forms, such as "today's". Only English has forms and topics.
- A word's forms are those with -s, -ed or -ing, its contractions, and any in words/forms.txt. That
  leaves out forms that often mean something else, such as "rose" and "left".
- A join needs the very same word, apart from capitals, invisible characters and the kind of
  apostrophe or hyphen. It's said once, in the first scrap's spelling.
- A piece has three to nine words. So a scrap of one or two stays in the cart, and is never said.
- He takes a clumsy first line over none, but ends a poem early rather than add one.
- Each of your sentences is a scrap of its own, and falls in after he has answered it, poem or not.
  Marks that come after the last space before a sentence, such as a quotation mark, are part of it.
- A sentence ends at any script's full stop, question mark or exclamation mark, even after an initial
  or inside a quotation. The period of "Dr.", "St." or "e.g." never ends one, and that of "a.m.",
  "p.m." or "etc." does only before a capital.
- Where a scrap has square brackets of its own, `/unpick` puts a longer run of them around the piece.
- Lines and scraps are numbered through the whole night.
- A line that starts with `/` is a command, and never falls into the cart. During a paste it's text,
  unless it's `/done` or `/quit`.
- Control characters and bytes that aren't UTF-8 are shown as U+FFFD.
- A generated sentence or item comes up again only after all the others of its kind have.
