# The Night Sweeper's Poems

Tell a street sweeper about your day, and he answers with a short poem made of shopping lists,
flyers and torn love notes. Each line turns from one scrap into another at a word that they share.
Used scraps leave his cart, and your own sentences fall into it.

Build it with `stet build`, and run `tmp/main`. With `tmp/main --seed 5`, type:

    I missed the bus and got soaked in the rain.

       1  I waited for you in the rain inside your walls
       2  coins for the bus and a child gave me a biscuit
       3  We were soaked to the sound of rain
       4  soap that smells of rain and after bad news

    (8 used, 1 of yours picked up, 293 in the cart)

    /unpick 1

       1  I waited for you in the rain inside your walls

    It starts in scrap 146, a torn love note:
          …[I waited for you in the rain] until the bakery closed.
    and turns on "rain" into scrap 14, a flyer:
          DAMP? Our men can find the [rain inside your walls].

| Type | To |
|-|-|
| `/unpick N` | see where line N came from, or the last line if there's no N |
| `/paste TEXT` | give him a scrap |
| `/paste` | give him several, with a blank line between them and `/done` after the last |
| `/sweep` | have him gather 100 more from the street |
| `/cart` | list what's in the cart |
| `/help`, `/quit` | list these, or say good night |

He starts with 300 generated scraps. `--scraps N` changes that, and with `--scraps 0` he has only
what you give him. `--seed N` repeats a night. Nothing is saved. The litter, and the topics and
irregular forms that he knows, are in words/, and are built into the program. He answers at once from
an ordinary cart, and in some seconds from one of a million words.

A word with hyphens also touches on what its parts do, so "rain-soaked" gets a poem about rain. A
part that's a small word, or has fewer than three letters, counts for nothing. Only hyphens make
parts, so the mistyped "bus.It" and a clause of Chinese have none. He doesn't tell a word's meanings
apart, so "I had to leave" can get a line about a garden, through "leaves".

## What's proved
Every line is checked before it's said. It's proved that the check passes just the lines that keep
these rules, and that they hold for all the lines of a night:
- Every piece is an unbroken run of at least three words from a scrap that he gathered.
- Every line joins two different scraps, on a word that both contain.
- No scrap is used twice. No three words in a row are said twice, in one line or in two, whether
  they lie inside a piece or across a join. So no two lines have the same words.

Of his answer to whatever you tell him, it's proved that:
- He gives a poem just when the rules allow a line from two scraps that touch on what you said. It
  has one to four lines, and all of its scraps touch on that.
- Otherwise he uses nothing up, and gives the true reason: that no scrap in the cart touches on it,
  or that those which do won't join.
- A scrap touches on it just when one of its words has the same stem as one of yours, or shares a
  topic with it, and neither is a small word. On both sides, each part of three letters or more
  between a word's hyphens counts here as a word too.
- Each line that he prints is its first piece and then its second, with the shared word once.
- Your sentences fall into the cart unused, and each of your words is in just one of them.
- The counts after it, of scraps used, picked up and left, are right.

It's also proved that:
- A scrap leaves the cart when a line uses it, and only then. No command uses one up, and nothing
  changes a scrap or a line afterward.
- Any line can be unpicked, which names its two scraps and brackets the very pieces that he said.
- The list for `/cart` has one row for each unused scrap, in order.
- Splitting text into words adds, loses and moves nothing, once the text has been tidied. Whether
  two of its words count as the same depends only on how they're spelled.

The proofs say nothing of a call that crashes or never ends. They stop at the lines of text that go
to be printed.

## What's only tested
- What the proofs take as given: tidying spaces and control characters, where a word or a sentence
  ends (and so that a hyphen doesn't end one), which spellings are the same word, counting a part's
  letters, and the stems, small words and topics.
- Which line he picks, how it sounds, that a piece has at most nine words, and how many lines follow
  the first.
- Understanding commands, such as the number after `/unpick`, and cutting a paste into scraps.
- That your sentences keep their punctuation as they fall in.
- The text around the brackets of `/unpick`, and that they can be told from a scrap's own.
- The text of each row of `/cart`, and the other messages.
- The generated litter, reading and printing at the terminal, and speed on a large paste.

Generated nights are checked against the rules from nothing but what's typed and printed. They have
punctuation, capitals, hyphens, word forms, topics, pastes of several lines, `/sweep`, `/cart` and the
litter, and each answer is set beside a search of every pair of three-word pieces.
