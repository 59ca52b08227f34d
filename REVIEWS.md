# Reviews

## 2027-01-08, a second look
I looked where the review below didn't: a real terminal, the options, other languages and a year of
nights. I found one way to lose text, and three more bugs in how he reads words. I didn't try that
review's four bugs again, and the code hasn't changed since.

### Bugs, worst first
Run each with `--scraps 0`.

1. **At a terminal, a long paragraph loses its end without warning.** Copy the one line that
   `seq -s' ' 1000 1999` prints. Type `/paste`, paste the line, and then type `/done` and `/cart`.

   Right: a scrap that ends in 1999, as it does when the same input is piped in, or else a warning.
   README.md says that the cart's file holds all that you pasted, and gives no limit.

   He says "(1 picked up, 1 in the cart)", and the scrap ends in 1818. All after a line's first 4,095
   bytes is gone, which is about 750 words of prose. The same happens to `/paste TEXT`, where the scrap
   ends in the half word "181", and to what you tell him. This is the terminal's own limit on a line,
   so the owner may prefer to have README.md name it, and point to `--tip`.

2. **`/fix` changes other words.**

       /paste we r in R&D
       /fix r are
       /paste die Maße der Masse
       /fix Masse Menge
       /paste la meva cel·la
       /fix la una
       /cart

   Right: "we are in R&D", "die Maße der Menge" and "una meva cel·la". The ticket and rule 10 say that
   a fix changes no other word. "Maße" (measurements) isn't "Masse" (mass), and the Catalan "cel·la"
   (cell) is one word.

   He has "we are in are&D", "die Menge der Menge" and "una meva cel·una". The opposite fix can't undo
   the second, since it changes both words. He likewise reaches into words with a Hebrew geresh or
   hyphen (U+05F3, U+05BE), or an Armenian question mark (U+055E).

   His lines cut such words too, against rule 1. From "vaig llegir una novel·la" and "la nit per
   llegir", `llegir` gets "la nit per llegir una novel". From "we stayed at a B&B" and "plan B is to
   stay home", `stay` gets "we stayed at a B is to stay home".

3. **He says the same three words twice, if one has a Turkish capital.**

       /paste İyi bir gün
       /paste gün çok güzel
       gün
       /paste iyi bir gün
       /paste gün yeni başlıyor
       gün

   Right: "nothing that will join up" for the second answer. By rule 3, capitals make no difference.

   He says "İyi bir gün çok güzel", and then "iyi bir gün yeni başlıyor". With only the first scrap in
   the cart, `iyi` gets "Nothing left in the cart touches on that", and `/fix iyi güzel` gets "0 fixed",
   though README.md says that OLD matches "in any capitals". Nor does `/fix ışık X` reach "Işık".

4. **A Greek question mark doesn't end a sentence.** This is minor. Type `Τι κάνεις; Είμαι καλά.`

   Right: "2 of yours picked up", since NOTES.md says that a sentence ends at any script's question
   mark. He picks up 1, whether the mark is ";" or Greek's own U+037E.

### For the owner to decide
- **A growing diary with no blank lines falls in whole again every night.** README.md says that you can
  tip one every night, but a diary with a line for each day is one paragraph, and so is new each time.
  After 365 nights of 100 words, a diary of 181 KB had made a cart of 60 MB, and a night with one
  answer took 11 s. With blank lines between the days, that was 347 KB and 0.1 s.
- **A tipped file in Windows-1252 falls in garbled, without warning.** Its "don’t" becomes the two words
  "don" and "t", with U+FFFD between them, and he turns on the "t". `/fix` leaves tipped pages alone,
  and nothing takes one out of the cart.
- **Keys and marks that you can't see are kept as U+FFFD.** The up arrow and Enter make a scrap of
  "�[A", and the left arrow leaves "�[D" in a sentence. Marks of direction in pasted text, such as
  U+200E and U+2068, become "�" too.
- **`/fix` reaches into addresses.** `/fix tom Sam` also changes tom@example.com and
  https://example.com/tom.

### What else I tried, and found sound
- Every word of words/topics.txt against another on its topic, both ways and in capitals, and every
  pair on each line of words/forms.txt.
- Six runs started at once on a missing or empty cart, 200 times. The cart had the paste of just those
  that ran, and the others said that it was open in another run.
- 365 nights on one cart, which ended with 35,913 scraps in 4.7 MB, at 0.13 s a night on average. And
  2,000 answers in one night, in 1.3 s.
- Ctrl-D in a sentence and in a paste, which keeps them, and Ctrl-C in a paste.
- Options that are empty, repeated, negative or `-`. File names that are long or aren't UTF-8, and
  tipping a folder, a pipe or standard input.
- Output to a full device, after which he fails and `/poems` has the lines. A first save that can't fit,
  which leaves a new file behind, but counts no night.
- The ends of sentences in Arabic, Hindi and Japanese, odd spaces in a paste, and mistyped commands.

## 2027-01-08, after `/fix`
Four bugs, all in how he reads words. I found no lost data and no panic.

### Bugs, worst first
Run each with `--scraps 0`, unless it gives a seed.

1. **He says that nothing touches on a plain plural, while the cart has its singular.**

       /paste my old CD is in the attic
       /paste a scratched CD for the car
       I sold my CDs.

   Right: a poem, such as "my old CD for the car". NOTES.md says that a word's forms include those
   with -s, and by rule 5 he never says that nothing remains while a scrap does.

   He says "Nothing left in the cart touches on that". With `--seed 1`, "TVs." gets the same, and
   then "TV." gets a poem. He also misses PCs, DJs, ads, kiwis, emojis, bikinis, gurus, haikus, axes,
   canvases, atlases and Christmases, and the -ed of skied, taxied, refereed, biased and embedded.

2. **He uses up scraps that don't touch on what you said.** With `--seed 1`:

       A mountain range.

   Right: "Nothing left in the cart touches on that", as "A mountain." gets (rule 5). No scrap has a
   form of either word, and neither is in a topic.

   He uses up six scraps on three lines about telephones, such as "The phone rang in my shoe". This
   isn't one word with two meanings: "range" is no form of "rang". He likewise takes "skied" for a
   form of "sky", "earring" of "ear", "suite" of "suit" and "lunge" of "lung".

3. **He cuts a word at its hyphen, and turns on a part of it.**

       /paste we danced to rock-'n'-roll
       /paste rock the baby and dance
       dance
       /unpick

   Right: "nothing that will join up", since the scraps share no whole word (rule 7).

   He says "we danced to rock the baby and dance", and unpicks it as `[we danced to rock]-'n'-roll`.
   He also turns on the "based" of "U.S.-based", and on the "soaked" of a pasted "rain-soaked" that
   was wrapped after its hyphen. `/fix` reaches such parts too, though NOTES.md says that it never
   does: with the first scrap unused, `/fix roll bun` makes "rock-'n'-bun".

4. **A form of a small word counts as a subject.** This is minor, and the owner may prefer to change
   the note.

       /paste she liked the old house
       /paste we all liked him once
       I liked it.

   Right: "Nothing left in the cart touches on that", as "I like it." gets. NOTES.md says that the
   forms of small words don't count.

   He says "we all liked the old house". "Likes", "liking" and "owned" count too.

### For the owner to decide
These are named in README.md or NOTES.md, or follow from them, but could hurt a user.
- **`/fix` can't take back a name once he has used its scrap.** After he has said "Gerald broke my
  heart is a stone", `/fix gerald Sam` leaves Gerald in `/poems` and `/unpick`, and its answer gives no
  hint that any was left. The ticket wanted to change just such a name. This is NOTES.md's open question.
- **One damaged byte loses the whole cart.** So does a line that's added to its end. He refuses it, and
  nothing gets the poems back. If a byte in the middle changes during a night, he goes on answering and
  exits with 0, and you only learn of it on the next night.
- **Fixing a long scrap swells the file for good.** 200 fixes to one pasted scrap of 100,000 words
  made a file of 176 MB, which took 2.4 s to open.

### What else I tried, and found sound
- README.md's two nights, which run as shown.
- 600 generated conversations with odd Unicode, bad bytes, pastes and fixes. Each got the same answers
  in one night as when it was spread over six nights on one cart.
- 200 kills at random moments, while he made poems and fixes. The cart always opened, with every line
  and fix that he had printed, and no three words in a row came twice.
- A cart that was cut short, emptied, added to, copied over, replaced or removed during a night, or
  that couldn't grow. Each time he gave no answer, said why, and exited with 1.
- A cart that's a link, a dangling link, a folder, a pipe or a device. Closed input and output, a cart
  tipped into itself, and one sweeper piped into another.
- `/fix` on capitals, apostrophes, quotation marks, emoji and words with marks around them.
- Tipped files with a byte-order mark or CR LF, and with control characters in their names. A file in
  UTF-16 falls in as nonsense, and one with only CRs as a single scrap, both without warning.
- Size: a line of 17 MB (3 s), opening a million scraps and answering (5 s), and an answer from a
  million words that are all in relevant scraps (14 s).
