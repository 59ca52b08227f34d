agree agreed
alias aliases
alibi alibis
angry angrier angriest
atlas atlases
axe axes
bad worse worst
become became
begin began begun
bend bent
bias biased
big bigger biggest
bikini bikinis
bite bitten
bleed bled
blow blew blown
break broke broken
bring brought
build built
bureau bureaus
burn burnt
bus buses busses
busy busier busiest
buy bought
canvas canvases
catch caught
chapati chapatis
cheap cheaper cheapest
child children
chili chilis
chilli chillis
choose chose chosen
christmas christmases
cold colder coldest
corgi corgis
creep crept
dark darker darkest
deal dealt
decree decreed
deli delis
dig dug
disagree disagreed
dj djed djing
draw drew drawn
dream dreamt
drink drank drunk
drive drove driven
eat ate eaten
embed embedded
emoji emojis
emu emus
fall fell fallen
feed fed
fight fought
find found
flee fled
fly flew flown
foot feet
forget forgot forgotten
forgive forgave forgiven
free freed
freeze froze frozen
gas gases gassed
give gave given
good better best
goose geese
grandchild grandchildren
grow grew grown
guarantee guaranteed
guru gurus
haiku haikus
half halves
hang hung
happy happier happiest
hear heard
hide hid hidden
hold held
hot hotter hottest
keep kept
kiwi kiwis
kneel knelt
knife knives
know knew known
lead led
learn learnt
lend lent
lens lenses
light lit
loaf loaves
lonely lonelier loneliest
lose lost
loud louder loudest
lucky luckier luckiest
man men
martini martinis
mean meant
menu menus
mouse mice
nice nicer nicest
old older oldest
oversleep overslept
pancreas pancreases
pay paid
person people
plateau plateaus
purr purred purring
quiet quieter quietest
quiz quizzes
rabbi rabbis
referee refereed
ride rode ridden
run ran
sad sadder saddest
safari safaris
salami salamis
sari saris
scarf scarves
see saw seen
sell sold
send sent
shake shook shaken
shelf shelves
shine shone
shoot shot
show shown
sing sang sung
sink sank sunk
sit sat
sleep slept
slide slid
slow slower slowest
small smaller smallest
smell smelt
soft softer softest
speak spoke spoken
spend spent
spill spilt
stand stood
steal stole stolen
stick stuck
sting stung
strike struck
sudoku sudokus
swear swore sworn
sweep swept
swim swam swum
taxi taxis taxied
teach taught
tell told
thermos thermoses
thief thieves
think thought
throw threw thrown
tooth teeth
tsunami tsunamis
tutu tutus
understand understood
wake woke woken
warm warmer warmest
wear wore worn
weep wept
wet wetter wettest
wife wives
win won
wolf wolves
woman women
write wrote written
yeti yetis
young younger youngest
