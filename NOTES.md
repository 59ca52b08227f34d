# Notes

## Rules that must always hold
1. He never makes words up: every piece is an unbroken run of words from a real scrap.
2. Every line turns from one scrap into another, on a word that both contain. A line break isn't a
   join: each line has one join, and the next starts afresh.
3. On one cart I never hear the same stretch twice, in one line or in two, however the nights ended and
   however old its scraps are. A stretch is any three words in a row of a line as it's said, with the
   shared word once, so it may lie inside a piece or across the join. Capitals, punctuation and which
   scrap it came from make no difference. It never runs from one line into the next. This has one
   limit: two words that a fix leaves touching stay two until the next night. So on the night that
   `/fix teh 5` mends "at 4,teh rain", he can say it though I've heard "at 4,5 rain".
4. A scrap leaves the cart, whole, when it's used, and only then. My own sentences fall in.
5. Every scrap in a poem touches on what I said. When none remains he says so, and he never says so
   while one does. He says that nothing will join up only when these rules allow no line.
6. Any line can be unpicked, and shows the scraps that it really came from.
7. Neither a line of his nor a fix takes just a part of a word, so he never cuts one at its hyphen, or
   turns on a part of one. It's one word in joins, in stretches, in a piece's length and in `/unpick`.
8. With `--cart`, whatever he has printed is already kept, however the night then ends, and the cart
   always opens again, whichever earlier program wrote it. So on every later night a used scrap stays
   used and unchanged, a fix that he answered is there, and every line reads and unpicks as it did,
   even one in which an earlier program repeated itself. Only an unfinished paste may be lost. If he
   can't save, he prints no answer, gives the reason on standard error, and exits with 1.
9. He never overwrites a file that he can't read as a cart. When he refuses to start, he prints only a
   message on standard error that names the file, and exits with 1. The cart's file is neither changed
   nor made, and no night is counted.
10. A fix changes no other word, and no scrap's number or source. It neither changes nor counts a used
    scrap, his litter or a tipped page.
11. He never loses the end of a line that I give him without telling me, up to this limit: at a
    terminal he warns of any line that reaches him with more than 4,000 bytes. He can't tell that one
    was cut off if I then rubbed it out to that or fewer, or if the terminal holds no more than that.
12. An older cart's unused scraps go by today's words, whatever their source: in joins, stretches, what
    they touch on, `/fix` and `/unpick`. Each keeps its number, its source and its text, and a page
    isn't tipped in twice.

## Other rules
### Words and sentences
- A sign that touches a digit holds a word together as the digit would, so "20°C" and "50%-off" are
  one word each. The "$" of "$.50" touches none, and is punctuation.
- A hyphen with a mark on both sides, as in "rockin'-'n'-rollin'", is inside a word.
- The hyphens are "-", U+2010 and U+2011. A soft hyphen is an invisible character, and makes no parts.
- Two words are the same, in a join, a stretch, `/fix` or a tipped page, if they differ only in
  capitals, invisible characters and the kind of apostrophe or hyphen. Capitals go by Unicode's default
  rules.
- A sentence ends at a full stop, question mark or exclamation mark of any script, except the Greek
  question mark, even after an initial or inside a quotation. The period of "Dr.", "St." or "e.g."
  never ends one, and that of "a.m.", "p.m." or "etc." does only before a capital.
- Each of my sentences is a scrap of its own, and falls in after he has answered it, poem or not.
  Marks that come after the last space before a sentence, such as a quotation mark, are part of it.
  It's still one scrap if a fix or rereading changes where a sentence would end.
- Control characters and bytes that aren't UTF-8 are shown as U+FFFD.

### Poems
- A topic is a paragraph of words/topics.txt. A line can turn on a small word, such as "the" or
  "today", though that touches on nothing. Its contractions, such as "today's", are small too, but any
  other form counts unless it's listed as small. Only English has forms and topics.
- A part of a word, mine or a scrap's, brings its own forms and topics. Digits aren't letters, so
  "100-metre" doesn't touch on "100". An apostrophe or a period beside a hyphen is in neither part, so
  "dogs'-home" touches on "dog".
- A word's forms are those with -s, -ed or -ing, its contractions, and any in words/forms.txt. That
  leaves out forms that often mean something else, such as "rose" and "left". A word in
  words/lookalikes.txt has just the forms on its line, and their contractions.
- The shared word of a join is said in the first scrap's spelling.
- A piece has three to nine words. So a scrap of one or two stays in the cart, and is never said.
- When the line that he'd have picked is ruled out, he finds another. He takes a clumsy first line
  over none, but ends a poem early rather than add one.

### Commands
- A line that starts with `/` is a command, and never falls into the cart. During a paste it's text,
  unless it's `/done` or `/quit`.
- Where a scrap has square brackets of its own, `/unpick` puts a longer run of them around the piece.
- `/poems` heads each poem with its night and all that I typed for it, tidied as scraps are. An answer
  that had no poem isn't listed. A night that's not a number from 1 to tonight's is no such night.
- In `/fix OLD NEW`, each must be one word with no marks around it, so "e.g" will do, but not "e.g.".
- A fix counts each scrap that it finds OLD in, even if that was already spelled as NEW. It's done
  once, and doesn't reach what I type later.
- A fix that puts a digit beside a sign makes that sign part of the word, so "5O%" is the word "50%"
  after `/fix 5O 50`.
- The warning of a long line at a terminal comes before his answer to it, or straight away during a
  paste. For a terminal that's tipped in, as by `--tip /dev/stdin`, it follows the greeting.

### Litter and tipped files
- A generated sentence or item comes up again only after all the others of its kind have that night.
  Each night starts afresh.
- Tipped files fall in after the night's litter, in order. They're cut up as a paste is, but every line
  is text, even `/done` or `/quit`. Their scraps are "a page of" the file's name, without its folders.
- The pages that keep a paragraph from being tipped in include used ones, and those from earlier in the
  same file. No other kind of scrap does.

### The cart's file
- Lines and scraps are numbered through the cart's whole life.
- A night counts once he has saved it, just before the greeting, even if nothing is said.
- If he's stopped between saving a poem and printing it, it counts as said, and `/poems` shows it.
- Lines count for rule 3, and used pages for skipping a paragraph, both with the words that they were
  saved with and as he rereads them. An unused page counts only as he rereads it.
- A cart's file is damaged if any of it has been changed or cut off, or something has been added to it.
  What a save that was interrupted left at its end isn't damage, and is dropped.
- An empty file that becomes a cart is made private, as a missing one is. After that he leaves its
  permissions alone.
- If the cart's file is moved, removed or replaced during a night, he can't save.
