# Notes

## Open questions about the spec
- **What is a "stretch" of text?** Here it's three words in a row, whatever their capitals and
  punctuation. It counts as used even when another scrap has the same words, so pasting a note twice
  doesn't get it said twice.
- **Is a line break a join?** Here it isn't. Each line has one join, and the next line starts afresh.
- **Does the rest of a used scrap stay?** Here it doesn't: the whole scrap leaves the cart.
- **Must every scrap in a poem touch on what you said?** Here it must. If some do but he can't join
  them, he says that, and doesn't pad the poem with others.

## Rules that must always hold
1. He never makes words up: every piece is an unbroken run of words from a real scrap.
2. Every line turns from one scrap into another, on a word that both contain.
3. No stretch of text is used twice.
4. A scrap leaves the cart when it's used, and only then. My own sentences fall in.
5. A poem is made of scraps that touch on what I said. When none remains he says so, and he never
   says so while one does.
6. Any line of the night can be unpicked, and shows the scraps that it really came from.
