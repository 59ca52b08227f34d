# Notes

## Open questions about the spec
- Should two words that a fix leaves touching be one at once? The ticket allows that only from the next
  night on. So on the night of `/fix teh 5`, "at 4,teh rain" is four words, and he can say them though
  an earlier line had the three words "at 4,5 rain". Merging them at once would go against rule 10.

## Rules that must always hold
1. He never makes words up: every piece is an unbroken run of words from a real scrap.
2. Every line turns from one scrap into another, on a word that both contain. A line break isn't a
   join: each line has one join, and the next starts afresh.
3. On one cart I never hear the same stretch twice, in one line or in two, however the nights ended and
   however old its scraps are. A stretch is any three words in a row of a line as it's said, with the
   shared word once, so it may lie inside a piece or across the join. Capitals, punctuation and which
   scrap it came from make no difference. It never runs from one line into the next.
4. A scrap leaves the cart, whole, when it's used, and only then. It stays used on every later night,
   however the nights ended. My own sentences fall in.
5. Every scrap in a poem touches on what I said. When none remains he says so, and he never says so
   while one does. He says that nothing will join up only when these rules allow no line.
6. Any line can be unpicked, and shows the scraps that it really came from. Every line that I've seen
   is there on every later night of its cart, and unpicks the same way, even if it was made from an
   older scrap and he was killed straight after saying it.
7. Neither a line of his nor a fix takes just a part of a word, so he never cuts one at its hyphen, or
   turns on a part of one. It's one word in joins, in stretches, in a piece's length and in `/unpick`.
8. With `--cart`, whatever he has printed is already kept, even if he's killed straight afterward, and
   the cart always opens again. Only an unfinished paste may be lost. If he can't save, he prints no
   answer, gives the reason on standard error, and exits with 1.
9. He never overwrites a file that he can't read as a cart. When he refuses to start, he prints only a
   message on standard error that names the file, and exits with 1. The cart's file is neither changed
   nor made, and no night is counted.
10. A fix changes no other word, and no scrap's number or source. It leaves his litter and tipped pages
    alone.
11. With `--cart`, a fix that he has answered is still there on every later night, however this one
    ended.
12. He never loses the end of a line that I give him without telling me, up to this limit: at a
    terminal he warns of any line that reaches him with more than 4,000 bytes. He can't tell that one
    was cut off if I then rubbed it out to that or fewer, or if the terminal holds no more than that.
13. `/fix` neither changes nor counts a used scrap.
14. A cart from any earlier program still opens, and every line in it reads and unpicks as it did, even
    one in which that program repeated itself. Its used scraps stay as they are.
15. An older cart's unused scraps go by today's words, whatever their source: in joins, stretches, what
    they touch on, `/fix` and `/unpick`. Each keeps its number, its source and its text, and a page
    isn't tipped in twice.

## Other rules
- A scrap touches on what you said if it has a form of one of your words, or a word from the same
  paragraph of words/topics.txt. Small words, such as "the" and "today", don't count, though a line
  can turn on one. Nor do their contractions, such as "today's", but any other form counts unless it's
  listed as small too. Only English has forms and topics.
- A word with hyphens or "&", yours or a scrap's, counts as itself and as each part between them, with
  that part's forms and topics. A part counts for nothing if it's a small word or has fewer than three
  letters. Digits aren't letters, so "100-metre" doesn't touch on "100". An apostrophe or a period
  beside a hyphen is in neither part, so "dogs'-home" touches on "dog".
- A sign that touches a digit holds a word together as the digit would, so "20°C" and "50%-off" are
  one word each. The "$" of "$.50" touches none, and is punctuation.
- A hyphen with a mark on both sides, as in "rockin'-'n'-rollin'", is inside a word.
- The hyphens are "-", U+2010 and U+2011. A soft hyphen is an invisible character, and makes no parts.
- He doesn't tell a word's meanings apart, so "I had to leave" touches on gardens, through "leaves".
- A word's forms are those with -s, -ed or -ing, its contractions, and any in words/forms.txt. That
  leaves out forms that often mean something else, such as "rose" and "left". A word in
  words/lookalikes.txt has just the forms on its line, and their contractions.
- A join needs the very same word, apart from capitals, invisible characters and the kind of
  apostrophe or hyphen. It's said once, in the first scrap's spelling. Capitals go by Unicode's default
  rules, here and in rule 3 and `/fix`, and README.md says what those get wrong.
- A piece has three to nine words. So a scrap of one or two stays in the cart, and is never said.
- When the line that he'd have picked is ruled out, he finds another. He takes a clumsy first line
  over none, but ends a poem early rather than add one.
- Each of your sentences is a scrap of its own, and falls in after he has answered it, poem or not.
  Marks that come after the last space before a sentence, such as a quotation mark, are part of it.
- A sentence ends at a full stop, question mark or exclamation mark of any script, except the Greek
  question mark, even after an initial or inside a quotation. The period of "Dr.", "St." or "e.g."
  never ends one, and that of "a.m.", "p.m." or "etc." does only before a capital.
- Where a scrap has square brackets of its own, `/unpick` puts a longer run of them around the piece.
- Lines and scraps are numbered through the cart's whole life.
- A line that starts with `/` is a command, and never falls into the cart. During a paste it's text,
  unless it's `/done` or `/quit`.
- The warning of a long line at a terminal comes before his answer to it, or straight away during a
  paste. For a terminal that's tipped in, as by `--tip /dev/stdin`, it follows the greeting.
- Control characters and bytes that aren't UTF-8 are shown as U+FFFD.
- A generated sentence or item comes up again only after all the others of its kind have that night.
  Each night starts afresh, so the same `--seed` brings the same litter again.
- A night counts once he has saved it, just before the greeting, even if nothing is said.
- `/poems` heads each poem with its night and all that I typed for it, tidied as scraps are. An answer
  that had no poem isn't listed. A night that's not a number from 1 to tonight's is no such night.
- Tipped files fall in after the night's litter, in order. They're cut up as a paste is, but every line
  is text, even `/done` or `/quit`. Their scraps are "a page of" the file's name, without its folders.
- A tipped paragraph is skipped if any tipped scrap, used or not, has the same words in the same order,
  as joins compare them. That includes one from earlier in the same file, but no other kind of scrap.
- Lines count for rule 3, and used pages for skipping a paragraph, both as they were cut into words and
  as he'd read them now. An unused page counts only as he reads it now.
- A cart's file is damaged if any of it has been changed or cut off, or something has been added to it.
  What a save that was interrupted left at its end isn't damage, and is dropped.
- An empty file that becomes a cart is made private, as a missing one is. After that he leaves its
  permissions alone.
- If the cart's file is moved, removed or replaced during a night, he can't save.
- If he's stopped between saving a poem and printing it, it counts as said, and `/poems` shows it.
- `/fix OLD NEW` matches OLD as a join would, so never a part of a word. It counts each
  scrap in the cart that I said or pasted and that has OLD, even if it was already spelled as NEW.
- OLD and NEW must each be one word with no marks around it, so "e.g" will do, but not "e.g.".
- A fix is done once. It doesn't reach what I type later, or the heading of a poem.
- Two words that a fix left touching do count as one from the next night on, if their scrap is unused
  and they'd be one if typed. So "4,teh" is two words for the rest of the night of `/fix teh 5`, and
  then the word "4,5".
- Scraps are never parted or merged. A sentence that ended at a mistyped "Dr.", or that an older program
  ended inside "U.S.-based", is still a scrap of its own.
- A fix that puts a digit beside a sign makes that sign part of the word, so "5O%" is the word "50%"
  after `/fix 5O 50`.
