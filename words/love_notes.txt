I waited for you in the rain until the {shops|bakery|library} closed.
I still set out two cups in the morning.
You left your {scarf|gloves|umbrella} on the last bus and I rode it to the sea.
I think of you in every meeting.
My boss has noticed that I smile at the photocopier.
I kept your letters in the bottom drawer of my desk.
Meet me after work under the station clock.
I would give up my job for one slow breakfast with you.
The office is very quiet without your terrible singing.
I have written your name on the back of my report.
You were the only good thing about the night shift.
I was late for work because your coat still smelled of oranges.
We could leave the office and walk to the end of the river.
The rain sounds like you coming up the stairs.
I have been carrying your umbrella since {March|October|the funeral}.
You came in wet from the storm and asked for toast.
I saw the whole moon in a puddle outside your house.
Every cloud over this town is on its way to you.
We were soaked to the skin and nobody wanted to go home.
My hands have been cold since you moved to the coast.
The snow has covered the place where we argued.
I wore your coat all winter and found a ticket in the pocket.
The wind keeps trying the door like an old friend.
I wrote your name in the frost on a stranger's car.
You fell asleep in the sun with a book on your face.
I am saving the warm side of the bed for you.
That summer we lived on peaches and borrowed money.
The sun comes into the kitchen and looks for you.
I missed the train on purpose.
I look for your face in the window of every bus.
You waved from the wrong platform and I loved you anyway.
The last train goes past my bed with all its lights on.
I have a ticket for the morning and no courage at all.
We sat in traffic for an hour and I wished it were longer.
I drove past your house with the radio off.
Your bicycle is still leaning on my heart.
The road to your door is longer in the dark.
My suitcase has been packed since {Easter|Tuesday|the wedding}.
I have folded the map so that our towns touch.
You sent a postcard of a hotel with nothing on the back.
I watch every plane until it turns into a bird.
I cannot sleep on your side of the silence.
I am tired of being brave in the supermarket.
You were in my dream again, mending a chair.
I woke before the alarm and forgave you.
Your pillow has kept the shape of the argument.
I lie awake and listen to the fridge remembering things.
We were too tired to dance so we leaned on the music.
I leave the lamp on for the moths and for you.
The moon is doing its best over the car park.
At midnight I nearly called you about the stars.
The evening is too big for one person.
I burned the toast thinking about your hands.
You sing to the kettle when you think I am asleep.
My coffee went cold while I read your letter.
I take sugar now because you did.
There is a crack in the blue cup and I drink from it anyway.
I made soup for two and ate it standing at the window.
Come to dinner and bring nothing but your bad news.
I am hungry for the way you say my name.
You cried over the onions and I let you blame them.
We ate our lunch on the steps of the bank like kings.
You had flour in your hair on the day I gave in.
I baked a cake for no reason and the reason was you.
I would share my last bread with you and the pigeons.
I bought too much milk again out of habit.
I fell in love with you in the queue for the post office.
You put apples in my basket as if we were married.
We drank the good wine out of jam jars.
I told the whole pub about your laugh.
I was not drunk when I said it on the bridge.
My heart is a small shop with the lights left on.
I have been saving a kiss in the pocket of my winter coat.
I love you more than the last hour of a Friday.
I keep the ring in a dish with the spare keys.
Marry me on a weekday when the town is quiet.
We danced at the wrong wedding and stayed for the cake.
I cried on the bus and a child gave me a biscuit.
My sorrow has learned to wait by the door like a dog.
It was a bad year but you were in it.
I am only sad in the mornings and at the sight of pears.
I eat alone with the radio and your empty chair.
I miss you most in the middle of the stairs.
The house is so quiet that I can hear the bread going stale.
I was happy for a whole afternoon and I blame you.
Your laugh is still somewhere in the curtains.
I am lucky in nothing but the way you look at me.
I am sorry about the plates and most of what I said.
We had our best fight in the garden under the washing.
Forgive me slowly if you have to.
I was angry until I saw your shoes in the hall.
I am afraid of the phone and of the end of summer.
You hold my worry like a bag of someone else's shopping.
I was so nervous that I thanked the door.
My mother still asks about you over the dishes.
Your father shook my hand like a man testing a ladder.
My sister says that you are only weather.
I have my grandmother's clock and your way of being late.
I told my brother everything in the car outside the hospital.
The children have drawn you with enormous hands.
The baby has your frown and my fear of the dark.
We were children in the same rain and never met.
You are the only friend who knows where the cups go.
The neighbours talk about us through the wall.
We met by the bins on a night full of stars.
The dog still runs to the door at six.
I walk your dog past all the places we were happy.
Your cat sleeps on my letters and tells me nothing.
I envy the cat for the way you say good morning.
A sparrow got into the station and I thought of you.
The birds start at four and I have no one to tell.
We fed the ducks and did not mention the future.
The roses you planted have climbed into the bedroom.
I buried your key in the garden and a tree came up.
The leaves are coming down all over our street.
Meet me in the park where the grass is still flat.
I swam out until your voice was the size of a gull.
The sea has taken back everything we wrote.
I will be on the first ferry with a bag of plums.
I walked home the long way to pass your window.
I ran up the hill with the news and forgot it at the top.
My shoes know the way to your door.
I left the key under the stone that looks like a loaf.
Every room in this house is the one you just left.
I found your sock in the laundry and sat down on the floor.
I wash the dishes slowly and forgive you plate by plate.
The dust is settling on your side of the piano.
You mended the roof and broke everything under it.
I spilled the tea when I heard your step.
I cannot pay the rent but I have kept the view.
I owe you {nine|eleven|forty} coins and an apology.
The doctor listened to my heart and asked who it was.
I had a fever and you read me the bus timetable.
It only hurts on the stairs and in the spring.
I failed the exam because you sat by the window.
You taught me the names of the trees and then left me with them.
I have read the same page since you went away.
I put this letter in a library book to be safe.
They played our song in the dentist's waiting room.
I remember nothing of the film but your elbow.
We kissed in the back of the cinema during the sad part.
I keep your last message like a stone in my shoe.
The phone rang in an empty room and I hoped.
I left the party early to think about you properly.
On your birthday I lit the candles and let them win.
I have lost my keys and the thread of my life.
I forget your face and then it rains.
I wore your yellow tie to the funeral.
We said goodbye so well that I want to do it again.
I talk to your ghost in the frozen food aisle.
I water the geranium on your grave and tell it the news.
When my father died you came round and cleaned the oven.
I am no good at goodbye so I have hidden your shoes.
The dog has forgiven you and I am thinking about it.
You carried the puppy home inside your coat.
The cat sits in your chair like a lawyer.
I leave the television on so the room has someone in it.
I let you win every game of that long summer.
It was too hot to touch so we lay on the kitchen floor.
I stayed at the airport until they turned off the fountain.
I checked my email in the middle of the night for your spelling.
I sat through the whole meeting with your hair on my sleeve.
