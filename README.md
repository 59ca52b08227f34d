# The Night Sweeper's Poems

Tell a street sweeper about your day, and he answers with a short poem made of shopping lists,
flyers and torn love notes. Each line turns from one scrap into another at a word that they share.
Used scraps leave his cart, and your own sentences fall into it. The cart can last from night to
night, and you can unpick any line to see where it came from.

## Talking to him
Build the program with `stet build`, run it, and type a line. Here, you type the lines that start
with `>`, without that mark.

    $ tmp/main --cart my.cart --seed 5
    The shops have shut. A sweeper stops his cart beside you, with 300 scraps in it.
    Tell him about your day, or type /help.

    > I missed the bus and got soaked in the rain.

       1  I waited for you in the rain inside your walls
       2  coins for the bus and a child gave me a biscuit
       3  We were soaked to the sound of rain
       4  soap that smells of rain and after bad news

    (8 used, 1 of yours picked up, 293 in the cart)

    > /unpick 1

       1  I waited for you in the rain inside your walls

    It starts in scrap 146, a torn love note:
          …[I waited for you in the rain] until the bakery closed.
    and turns on "rain" into scrap 14, a flyer:
          DAMP? Our men can find the [rain inside your walls].

    > /quit
    He touches his cap, and wheels 293 scraps off into the dark.

Run it again on my.cart, and it's night 2. He remembers every scrap and poem, and won't repeat
himself. Without `--cart`, nothing is saved.

| Type | To |
|-|-|
| `/unpick N` | see where line N came from, or the last line if there's no N |
| `/poems N` | see the poems of night N, or all of them if there's no N |
| `/paste TEXT` | give him a scrap |
| `/paste` | give him several, with a blank line between them and `/done` after the last |
| `/fix OLD NEW` | put NEW in place of the word OLD, in the unused scraps that you said or pasted |
| `/sweep` | have him gather 100 more from the street |
| `/cart` | list what's in the cart |
| `/help`, `/quit` | list these, or say good night |

| Start with | To |
|-|-|
| `--cart FILE` | keep everything in FILE, so that each run is the next night |
| `--tip FILE` | tip in a text file, with each paragraph as a scrap. You can repeat this option |
| `--scraps N` | have him bring N scraps of litter, in place of 300 on night 1 and 100 afterward |
| `--seed N` | get the same litter each time |

**He saves before he prints,** so whatever you've seen is kept, even if he's killed. He won't start on
a file that isn't a cart, is damaged, holds lines that break his rules or is open in another run. A
cart from an earlier program still opens, and he rereads its unused scraps by today's rules for words.

**You can tip a growing diary every night.** He skips a paragraph if the same words were tipped in
before, in the same order.

**A fix matches the whole word, in any capitals.** So `/fix tom Sam` reaches "TOM", but not "Tom's" or
"tomato". NEW goes in exactly as you type it, in scraps from any night.

**A scrap touches on your day** if it has a form of one of your words, or a word on the same topic.
Hyphens and "&" make parts that count too, so "rain-soaked" gets a poem about rain. Small words such as
"the" don't count, and nor do parts of fewer than three letters. His litter, topics and irregular forms
are in words/, and are built into the program.

**He keeps a word whole** across one apostrophe, period, "&" or "·", or one hyphen with an optional
apostrophe or period on either side. A currency sign, "%" or "°" that touches a digit is in its word. So
"B&B", "U.S.-based" and "£5-£10" are one word each. A space, a line break or "--" always ends a word.

## Limits
- **A terminal cuts a line off at 4,095 bytes** on Linux, so he warns you of any over 4,000, and takes
  what he got. He can't tell if you then rub it out to 4,000 or fewer, or if your system's limit is
  lower. Tipped files and piped lines have no limit.
- **The cart's file holds all that you gave him,** even once it's used or fixed. It isn't encrypted,
  but only you can read a file that he makes.
- **He can't mend a damaged cart,** so copy yours between nights if it's dear to you.
- A cart of 100,000 scraps takes about 12 MB, and opens in under a second. Fixing a scrap adds another
  copy of it, and so can rereading it. An answer from a million words takes some seconds.
- A tipped file must be UTF-8, or it falls in garbled. A diary needs blank lines between its days, or
  it's one paragraph, and falls in whole each time.
- A fix leaves used scraps and the headings of poems alone, so the old word can still show in `/poems`
  and `/unpick`. It does reach into addresses, such as tom@example.com.
- Two words that a fix leaves touching, as in "4,teh" after `/fix teh 5`, become one only on the next
  night, if their scrap is still unused. Until then he can say them where you've already heard "4,5".
- He doesn't tell meanings apart, so "I had to leave" can get a line about a garden, through "leaves".
  He can miss a form, as with "gnus" and "gnu", or take two words for one, as with "route" and "rout".
  "Liked" and "owned" count, though "like" and "own" are small words.
- The mistyped "bus.It" is one word with no parts, and so is a clause of Chinese. Turkish "İyi" doesn't
  match "iyi", nor "Işık" "ışık", but "Maße" matches "Masse". A Greek question mark ends no sentence.

## What's proved
The proofs rest on three jobs that are only tested: reading words, passing commands and answers along,
and keeping the cart's file. They don't rule out a crash, or an answer that never comes.

Every line is checked before it's said. It's proved that all the lines that he remembers, from any
night, keep these rules:
- Every piece is an unbroken run of at least three words from a scrap that he gathered.
- Every line joins two different scraps, on a word that both contain.
- No scrap is used twice, and no three words in a row are said twice, even across a join.

Of his answer to whatever you tell him, it's proved that:
- He gives a poem just when the rules allow a line from two scraps that touch on what you said, as
  that's described above. It has one to four lines, all from such scraps.
- Otherwise he uses nothing up, and gives the true reason: that no scrap touches on it, or that those
  which do won't join.
- Each line is its first piece and then its second, with the shared word once.
- Your sentences fall into the cart, with each of your words in just one, and his counts are right.

Of his commands, it's proved that:
- A scrap leaves the cart only when a line uses it. Nothing changes a line or a used scrap, and nothing
  that you type but `/fix` changes any scrap.
- Unpicking any line names its two scraps, and brackets the very pieces that he said.
- `/cart` has one row for each unused scrap, in order. A poem's lines are shown as he said them.
- `/fix` puts NEW in place of every OLD in the unused scraps that are marked as said or pasted, and
  counts them rightly. It changes no other text, and no scrap's number or source. If he refuses OLD or
  NEW, he changes nothing, and says so.

Of what he keeps, it's proved that:
- Splitting tidied text into words adds, loses and moves nothing.
- He begins a night with every scrap, line and poem that he remembers in its old place. Rereading keeps
  each scrap's source and text, and leaves used ones alone.
- He refuses a cart whose lines break the rules or aren't each in just one poem, and no night leaves
  one that way. No poem changes once it's said.
- With a cart's file, he prints no answer until its save has reported success. What he works out to
  save has all that a typed line changed, a night's first litter, and any scrap that rereading changed.
- No paragraph is tipped in that has the same words as a tipped page that he remembers.

## What's only tested
- **Reading words** is only tested. That covers tidying spaces and control characters, where words and
  sentences end, which spellings are the same word, and the forms, small words and topics. It also
  covers a sentence's punctuation, a part's count of letters, and the sign beside a fixed number.
- So is that **rereading** finds today's words, and thus that he doesn't repeat an older cart's line or
  tip its page in again.
- So is **passing commands and answers along:** that what you type runs the right command, and that its
  answer is printed whole.
- So is **the cart's file:** that a save writes all that's new, including tipped pages and a paste left
  open, that it reads back, that damage is noticed, and that it's private and open in one run at a
  time. A simulation kills him, cuts the power and fails the disk as he saves. It's assumed that a disk
  writes the file's 52-byte header whole or not at all.
- Tests alone check which line he picks, how it sounds, that a piece has at most nine words, and how
  many lines follow the first.
- They also check the litter, cutting pastes and files into scraps, marking litter and pages as such,
  which words `/fix` accepts, which poems `/poems` lists, the rest of what he prints, the warning of a
  long line, and speed.

Generated nights, some of them a week on one cart, are checked against the rules from nothing but
what's typed and printed. To run all the checks, use `stet prove --thorough` and then
`stet test --thorough --scripts`.
