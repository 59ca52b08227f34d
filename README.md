# The Night Sweeper's Poems

Tell a street sweeper about your day, and he answers with a short poem made of shopping lists,
flyers and torn love notes. Each line turns from one scrap into another at a word that they share.
Used scraps leave his cart, and your own sentences fall into it.

Build it with `stet build`, and run `tmp/main`. With `tmp/main --seed 5`, type:

    I missed the bus and got soaked in the rain.

       1  I waited for you in the rain inside your walls
       2  coins for the bus and a child gave me a biscuit
       3  We were soaked to the sound of rain
       4  soap that smells of rain and after bad news

    (8 used, 1 of yours picked up, 293 in the cart)

    /unpick 1

       1  I waited for you in the rain inside your walls

    It starts in scrap 146, a torn love note:
          …[I waited for you in the rain] until the bakery closed.
    and turns on "rain" into scrap 14, a flyer:
          DAMP? Our men can find the [rain inside your walls].

| Type | To |
|-|-|
| `/unpick N` | see where line N came from, or the last line if there's no N |
| `/poems N` | see the poems of night N, or all of them if there's no N |
| `/paste TEXT` | give him a scrap |
| `/paste` | give him several, with a blank line between them and `/done` after the last |
| `/fix OLD NEW` | put NEW in place of the word OLD, in the unused scraps that you said or pasted |
| `/sweep` | have him gather 100 more from the street |
| `/cart` | list what's in the cart |
| `/help`, `/quit` | list these, or say good night |

He brings 300 generated scraps on the first night, and 100 on each later one. `--scraps N` changes
that, and with `--scraps 0` he has only what you give him. `--seed N` repeats the litter. The litter,
and the topics and irregular forms that he knows, are in words/, and are built into the program. He
answers at once from an ordinary cart, and in some seconds from one of a million words.

**At a terminal, a line holds only 4,095 bytes,** or about 750 words. That's Linux's limit, and it
drops the rest before he sees it. So he warns you at once of any line of more than 4,000 bytes that
its end may be lost, and takes what he got. Put a longer paragraph in a file, and `--tip` that. Files
and piped lines have no limit. He can't tell that a line was cut off if you then rub it out to 4,000
bytes or fewer, or if your system's limit is lower.

## How he reads words
Letters or digits are one word when all that's between them is one apostrophe, period, "&" or "·", or
one hyphen, which may have an apostrophe or a period on either side. So "B&B", "cel·la",
"rock-'n'-roll" and "U.S.-based" are one word each. A space, a line break or "--" parts words, even
after a hyphen. A currency sign, "%" or "°" that touches a digit is part of its word, so "£5" and "5"
are different words, and "£5-£10" is one.

A word with hyphens or "&" also touches on what its parts do, so "rain-soaked" gets a poem about rain,
and "fish&chips" one about fish. A part that's a small word, or has fewer than three letters, counts
for nothing. Nothing else makes parts, so the mistyped "bus.It" and a clause of Chinese have none. He
doesn't tell a word's meanings apart, so "I had to leave" can get a line about a garden, through
"leaves".

He finds a word's forms by a few rules of English spelling, and by the exceptions in words/forms.txt
and words/lookalikes.txt. Spelling can't always settle it, so beyond those lists he can miss a form,
as with "gnus" and "gnu", or take two words for one, as with "route" and "rout".

He has these limits too:
- Turkish "İyi" doesn't match "iyi", nor "Işık" "ışık". "Maße" matches "Masse".
- A Greek question mark ends no sentence.
- "Liked" and "owned" count as subjects, though "like" and "own" are small words.

## Fixing a word
    /paste the good cofee

    (1 picked up, 301 in the cart)

    /fix cofee coffee

    (1 fixed, 301 in the cart)

OLD matches the very same word in any capitals, within the limits above, so "tom" matches "TOM", but
not "Tom's" or "tomato". NEW goes in exactly as you type it, so `/fix tom Tom` mends a capital. It
reaches what you said or pasted on any night, and leaves his litter, tipped pages and the headings of
poems alone. It does reach into e-mail and web addresses, such as tom@example.com. Two words that
it leaves touching, as in "4,teh" after `/fix teh 5`, are one from the next night on. Until then they're
two, so he can say them where you've already heard the one word "4,5".

**A scrap that he has already used isn't fixed or counted,** because a line that you've heard always
unpicks the same way. So the old word can still show in `/poems` and `/unpick`, but he never makes a
new line from that scrap.

## From night to night
With `--cart FILE` he keeps everything in FILE, and each run is the next night. Without it, nothing is
saved. Here are two nights on one cart:

    $ tmp/main --cart my.cart --seed 5
    The shops have shut. A sweeper stops his cart beside you, with 300 scraps in it.
    Tell him about your day, or type /help.

    I missed the bus and got soaked in the rain.

       1  I waited for you in the rain inside your walls
       2  coins for the bus and a child gave me a biscuit
       3  We were soaked to the sound of rain
       4  soap that smells of rain and after bad news

    (8 used, 1 of yours picked up, 293 in the cart)

    /quit
    He touches his cap, and wheels 293 scraps off into the dark.

    $ tmp/main --cart my.cart --seed 6
    The shops have shut. A sweeper stops his cart beside you, with 393 scraps in it.
    He knows you. This is night 2.
    Tell him about your day, or type /help.

    More rain.

       5  Our men can find the rain until the library closed
       6  We were children in the same rain and then it rains
       7  candles in case of a storm and asked for toast
       8  I have been carrying your umbrella that will stay with me

    (8 used, 1 of yours picked up, 386 in the cart)

    /poems 1

    Night 1: I missed the bus and got soaked in the rain.
       1  I waited for you in the rain inside your walls
       2  coins for the bus and a child gave me a biscuit
       3  We were soaked to the sound of rain
       4  soap that smells of rain and after bad news

**The file holds all that you told him,** pasted or tipped in, even once it's used. **It may
still hold the old spelling of a word that you've fixed,** since a fix only adds a new copy of each
scrap that it reaches. It isn't encrypted, but only you can read a file that he makes.

He saves before he prints, so whatever you've seen is kept, even if he's killed. If he can't save, he
says why and exits with 1. He won't start on a file that isn't a cart, is damaged, holds lines that
break his rules or is open in another run, and he leaves it as it was. He can't mend a damaged cart,
so copy yours between nights if it's dear to you. One of 100,000 scraps takes about 12 MB, and opens
in under a second.

When the litter wears thin, `--tip FILE` tips in a text file, with each paragraph as a scrap. You can
repeat the option, and it works without `--cart`. A paragraph whose words were tipped in before is
skipped, so you can tip a growing diary every night. **The diary needs blank lines between its days,**
or it's one paragraph, and falls in whole each time. A tipped file must be UTF-8, or it falls in
garbled.

**An older cart's unused scraps go by today's words.** If one fell in before he read "B&B" or "£5" as
one word, he cuts it into words afresh as the night begins, and adds that copy to the file. It keeps its
number, its source and its text. The cart's lines read and unpick as they did, and he won't repeat what
you heard in them.

## What's proved
The rules below share three gaps, which are only tested:
- **Words.** The proofs take as given where a word ends, which spellings are the same word, and which
  words are forms of one another. He can get those wrong: he doesn't know "gnus" for a form of "gnu".
- **Commands.** It isn't proved that typing a command runs it with the words or the number that you
  gave, or that its answer is then printed whole and unchanged.
- **The cart's file.** It isn't proved that a save writes all that's new, or that the file gives it
  back. Whatever is said of earlier nights depends on both.

Nor do the proofs rule out a crash, or an answer that never comes.

Every line is checked before it's said. It's proved that the check passes just the lines that keep
these rules, and that they hold for all the lines that he remembers, from any night:
- Every piece is an unbroken run of at least three words from a scrap that he gathered.
- Every line joins two different scraps, on a word that both contain.
- No scrap is used twice. No three words in a row are said twice, in one line or in two, whether
  they lie inside a piece or across a join. So no two lines have the same words.

The check also refuses a new line that has three words in a row of an older cart's line, as he'd read
that now. Reading it again is only tested.

Of his answer to whatever you tell him, it's proved that:
- He gives a poem just when the rules allow a line from two scraps that touch on what you said. It
  has one to four lines, and all of its scraps touch on that.
- Otherwise he uses nothing up, and gives the true reason: that no scrap in the cart touches on it,
  or that those which do won't join.
- A scrap touches on it just when he takes one of its words for a form of one of yours, or for one on
  the same topic. Small words, such as "the", don't count. A part between hyphens or ampersands counts
  as a word too, if it has three letters or more.
- Each line that he says is its first piece and then its second, with the shared word once.
- Your sentences fall into the cart unused, and each of your words is in just one of them.
- The counts after it, of scraps used, picked up and left, are right.

Of one night and the next, it's proved that:
- He begins a night with every scrap, line and poem that he remembers in its old place. He refuses
  to begin if those lines break the rules above, or the poems don't match them, and no night leaves
  them that way.
- As a night begins, every scrap keeps its source and its text, and a used one keeps its words too.
  Each unused one is read again. That this gives it today's words is only tested.
- While he has a cart's file open, he prints no answer until its save has reported success.
- When he works out what to save for a line that you typed, he leaves out nothing that it changed.
  Nor does he leave out a night's first litter, or a scrap that he has cut afresh. The same is only
  tested for tipped pages, and for a paste left open at a night's end.
- Every line is in just one poem, and no poem changes afterward. A poem's lines are shown as he said
  them.
- No paragraph is tipped in that has the same words as a tipped page that he remembers.

Of `/fix`, it's proved that:
- If he accepts OLD and NEW, he puts NEW, as you typed it, in place of every OLD in the unused scraps
  that are marked as said or pasted. The counts in his answer are right.
- It changes no other word, no punctuation or line break, and no other scrap. Every scrap keeps its
  number and where it came from. That litter and tipped pages are marked as such, and so are left
  alone, is only tested. So is that a number which it puts beside a sign makes one word with that.
- If he refuses OLD or NEW, he changes nothing, and says so. Which words he accepts is only tested.

It's also proved that:
- A scrap leaves the cart when a line uses it, and only then. No command uses one up. Nothing changes a
  line or a used scrap, and nothing that you type but `/fix` changes any scrap.
- Any line can be unpicked, which names its two scraps and brackets the very pieces that he said.
- The list for `/cart` has one row for each unused scrap, in order.
- Splitting text into words adds, loses and moves nothing, once its spaces and control characters
  have been tidied. Whether two of its words count as the same depends only on how they're spelled.

## What's only tested
- What the proofs take as given: tidying spaces and control characters, where a word or a sentence
  ends (and so that a hyphen or a sign doesn't end one), which spellings are the same word, counting a part's
  letters, and the forms, small words and topics.
- Which line he picks, how it sounds, that a piece has at most nine words, and how many lines follow
  the first.
- Understanding commands and passing on their answers, and cutting a paste into scraps.
- That your sentences keep their punctuation as they fall in.
- The text around the brackets of `/unpick`, and that they can be told from a scrap's own.
- The text of each row of `/cart`, and the other messages.
- Which poems `/poems` lists, and their headings.
- Cutting a tipped file into scraps, naming them, that every new paragraph falls in, and knowing an
  older cart's page whose words were cut.
- The cart's file: that it reads back as it was saved, that damage is noticed, and that it's private
  and open in one run at a time. A simulation kills him, cuts the power and fails the disk as he saves
  a poem or a fix. It's assumed that a disk writes the 52 bytes of the file's header whole or not
  at all.
- The generated litter, reading and printing at the terminal, the warning of a long line there, and
  speed on a large paste or cart.

Generated nights are checked against the rules from nothing but what's typed and printed. They have
punctuation, capitals, hyphens, signs, word forms, topics, pastes of several lines, `/sweep`, `/cart`, `/fix`
and the litter, and some run to a week on one cart. In some, the unused scraps come back each night cut
as an older program cut them. Each answer is set beside a search of every pair of three-word pieces.
