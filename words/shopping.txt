milk for the cat
eggs if they are cheap
bread for the ducks
a loaf of yesterday's bread
butter and a birthday candle
the good coffee for once
enough coffee for a long week
tea for the bad days
sugar for the woman upstairs
a cup to replace the one I threw
six onions and a box of tissues
soup for a cold night
rice for the end of the month
something for dinner that needs no thought
a sandwich for the train
lunch for a person with no time
flour and a little patience
honey for my father's cough
chocolate to hide from the children
a cake that looks home-made
apples for the teacher
oranges for the hospital
the cheese my mother likes
cheap wine for the neighbours
a bottle of something for the boss
beer for the man who mends the roof
a card for someone at work
a clean shirt for the interview
biscuits for the meeting
a plant that can live in an office
a smaller desk and a bigger window
an umbrella that will stay with me
boots for the wet part of the year
a bucket for the leak in the bedroom
a raincoat the colour of a lemon
salt for the ice on the steps
gloves for the walk to the station
a blanket for the other side of the bed
a hat against the sun
peaches while the summer lasts
coins for the bus
a ticket to the end of the line
oil for the bicycle
enough petrol to reach the sea
a map of somewhere else
a suitcase with a working lock
something to help me sleep
a softer pillow and a louder alarm
a bulb for the lamp in the hall
candles in case of a storm
jam for the morning after
roses or whatever looks sorry
a frame for the wedding picture
a paper heart for the window
a handkerchief for the funeral
a small pan for cooking alone
a radio for the company
balloons in case of good news
glue for the blue plate
flowers to end the argument
something for the nerves
slippers for my grandmother
a present for my sister
shoes for the baby to grow into
an extra chair for a friend
a bone for the old dog
a longer leash and a shorter winter
fish for the cat who is not ours
a bell for the kitten
seed for the birds on the roof
tomatoes that taste of the garden
a towel for the beach
plasters for the new shoes
a spare key for nobody in particular
soap that smells of rain
a new broom for the stairs
an envelope for the rent
a jar for the holiday money
aspirin and a quiet afternoon
pencils for the first day of school
stamps for the letter I keep not sending
a book with a happy ending
strings for the guitar
two tickets for the late film
a charger for the dead phone
a battery for the kitchen clock
the thing I forgot last time
black socks for the funeral
a ball for the dog to ignore
popcorn for a film I have seen
