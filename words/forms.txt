agree agreed
angry angrier angriest
bad worse worst
become became
begin began begun
bend bent
big bigger biggest
bite bitten
bleed bled
blow blew blown
break broke broken
bring brought
build built
burn burnt
bus buses busses
busy busier busiest
buy bought
catch caught
cheap cheaper cheapest
child children
choose chose chosen
cold colder coldest
creep crept
dark darker darkest
deal dealt
dig dug
disagree disagreed
draw drew drawn
dream dreamt
drink drank drunk
drive drove driven
eat ate eaten
fall fell fallen
feed fed
fight fought
find found
flee fled
fly flew flown
foot feet
forget forgot forgotten
forgive forgave forgiven
free freed
freeze froze frozen
gas gases
give gave given
good better best
goose geese
grandchild grandchildren
grow grew grown
guarantee guaranteed
half halves
hang hung
happy happier happiest
hear heard
hide hid hidden
hold held
hot hotter hottest
keep kept
kneel knelt
knife knives
know knew known
lead led
learn learnt
lend lent
lens lenses
light lit
loaf loaves
lonely lonelier loneliest
lose lost
loud louder loudest
lucky luckier luckiest
man men
mean meant
menu menus
mouse mice
nice nicer nicest
old older oldest
oversleep overslept
pay paid
person people
purr purred purring
quiet quieter quietest
quiz quizzes
ride rode ridden
run ran
sad sadder saddest
scarf scarves
see saw seen
sell sold
send sent
shake shook shaken
shelf shelves
shine shone
shoot shot
show shown
sing sang sung
sink sank sunk
sit sat
ski skis
sleep slept
slide slid
slow slower slowest
small smaller smallest
smell smelt
soft softer softest
speak spoke spoken
spend spent
spill spilt
stand stood
steal stole stolen
stick stuck
sting stung
strike struck
swear swore sworn
sweep swept
swim swam swum
taxi taxis
teach taught
tell told
thief thieves
think thought
throw threw thrown
tooth teeth
understand understood
wake woke woken
warm warmer warmest
wear wore worn
weep wept
wet wetter wettest
wife wives
win won
wolf wolves
woman women
write wrote written
young younger youngest
