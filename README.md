# The Night Sweeper's Poems

Tell a street sweeper about your day, and he answers with a short poem made of shopping lists,
flyers and torn love notes. Each line turns from one scrap into another at a word that they share.
Used scraps leave his cart, and your own sentences fall into it.

Build it with `stet build`, and run `tmp/main`. With `tmp/main --seed 5`, type:

    I missed the bus and got soaked in the rain.

       1  I waited for you in the rain inside your walls
       2  coins for the bus and a child gave me a biscuit
       3  We were soaked to the sound of rain
       4  soap that smells of rain and after bad news

    (8 used, 1 of yours picked up, 293 in the cart)

    /unpick 1

       1  I waited for you in the rain inside your walls

    It starts in scrap 146, a torn love note:
          …[I waited for you in the rain] until the bakery closed.
    and turns on "rain" into scrap 14, a flyer:
          DAMP? Our men can find the [rain inside your walls].

| Type | To |
|-|-|
| `/unpick N` | see where line N came from, or the last line if there's no N |
| `/paste TEXT` | give him a scrap |
| `/paste` | give him several, with a blank line between them and `/done` after the last |
| `/sweep` | have him gather 100 more from the street |
| `/cart` | list what's in the cart |
| `/help`, `/quit` | list these, or say good night |

He starts with 300 generated scraps. `--scraps N` changes that, and with `--scraps 0` he has only
what you give him. `--seed N` repeats a night. Nothing is saved. The litter and the topics that he
knows are in words/, and are built into the program. He answers at once from an ordinary cart, and
in some seconds from one of a million words.

## What's proved
Every line is checked before it's said. It's proved that the check passes just the lines that keep
these rules, and that they hold for all the lines of a night:
- Every piece is an unbroken run of at least three words from a scrap that he gathered.
- Every line joins two different scraps, on a word that both contain.
- No scrap is used twice, and no three words in a row are cut twice, even from different scraps.

It's also proved that:
- A scrap leaves the cart when a line uses it, and only then.
- A poem has one to four lines, and all of its scraps touch on what you said. He decides that
  nothing relevant remains just when no scrap in the cart does. An answer that isn't a poem uses
  nothing up.

## What's only tested
- Splitting text into words and sentences, which spellings are the same word, and which words touch
  on what you said. The proofs take these as given.
- That he finds a poem when there's one to find, and how it sounds. He tries only the most promising
  pieces for each word, so he can overlook a line.
- That what you say and paste falls into the cart, the generated litter, and all that's printed,
  including `/unpick`. Generated nights are checked against the rules above from their printed text.
