# Reviews

## 2027-01-08, after `/fix`
Four bugs, all in how he reads words. I found no lost data and no panic.

### Bugs, worst first
Run each with `--scraps 0`, unless it gives a seed.

1. **He says that nothing touches on a plain plural, while the cart has its singular.**

       /paste my old CD is in the attic
       /paste a scratched CD for the car
       I sold my CDs.

   Right: a poem, such as "my old CD for the car". NOTES.md says that a word's forms include those
   with -s, and by rule 5 he never says that nothing remains while a scrap does.

   He says "Nothing left in the cart touches on that". With `--seed 1`, "TVs." gets the same, and
   then "TV." gets a poem. He also misses PCs, DJs, ads, kiwis, emojis, bikinis, gurus, haikus, axes,
   canvases, atlases and Christmases, and the -ed of skied, taxied, refereed, biased and embedded.

2. **He uses up scraps that don't touch on what you said.** With `--seed 1`:

       A mountain range.

   Right: "Nothing left in the cart touches on that", as "A mountain." gets (rule 5). No scrap has a
   form of either word, and neither is in a topic.

   He uses up six scraps on three lines about telephones, such as "The phone rang in my shoe". This
   isn't one word with two meanings: "range" is no form of "rang". He likewise takes "skied" for a
   form of "sky", "earring" of "ear", "suite" of "suit" and "lunge" of "lung".

3. **He cuts a word at its hyphen, and turns on a part of it.**

       /paste we danced to rock-'n'-roll
       /paste rock the baby and dance
       dance
       /unpick

   Right: "nothing that will join up", since the scraps share no whole word (rule 7).

   He says "we danced to rock the baby and dance", and unpicks it as `[we danced to rock]-'n'-roll`.
   He also turns on the "based" of "U.S.-based", and on the "soaked" of a pasted "rain-soaked" that
   was wrapped after its hyphen. `/fix` reaches such parts too, though NOTES.md says that it never
   does: with the first scrap unused, `/fix roll bun` makes "rock-'n'-bun".

4. **A form of a small word counts as a subject.** This is minor, and the owner may prefer to change
   the note.

       /paste she liked the old house
       /paste we all liked him once
       I liked it.

   Right: "Nothing left in the cart touches on that", as "I like it." gets. NOTES.md says that the
   forms of small words don't count.

   He says "we all liked the old house". "Likes", "liking" and "owned" count too.

### For the owner to decide
These are named in README.md or NOTES.md, or follow from them, but could hurt a user.
- **`/fix` can't take back a name once he has used its scrap.** After he has said "Gerald broke my
  heart is a stone", `/fix gerald Sam` leaves Gerald in `/poems` and `/unpick`, and its answer gives no
  hint that any was left. The ticket wanted to change just such a name. This is NOTES.md's open question.
- **One damaged byte loses the whole cart.** So does a line that's added to its end. He refuses it, and
  nothing gets the poems back. If a byte in the middle changes during a night, he goes on answering and
  exits with 0, and you only learn of it on the next night.
- **Fixing a long scrap swells the file for good.** 200 fixes to one pasted scrap of 100,000 words
  made a file of 176 MB, which took 2.4 s to open.

### What else I tried, and found sound
- README.md's two nights, which run as shown.
- 600 generated conversations with odd Unicode, bad bytes, pastes and fixes. Each got the same answers
  in one night as when it was spread over six nights on one cart.
- 200 kills at random moments, while he made poems and fixes. The cart always opened, with every line
  and fix that he had printed, and no three words in a row came twice.
- A cart that was cut short, emptied, added to, copied over, replaced or removed during a night, or
  that couldn't grow. Each time he gave no answer, said why, and exited with 1.
- A cart that's a link, a dangling link, a folder, a pipe or a device. Closed input and output, a cart
  tipped into itself, and one sweeper piped into another.
- `/fix` on capitals, apostrophes, quotation marks, emoji and words with marks around them.
- Tipped files with a byte-order mark or CR LF, and with control characters in their names. A file in
  UTF-16 falls in as nonsense, and one with only CRs as a single scrap, both without warning.
- Size: a line of 17 MB (3 s), opening a million scraps and answering (5 s), and an answer from a
  million words that are all in relevant scraps (14 s).
