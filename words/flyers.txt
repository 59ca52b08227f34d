NOW HIRING: We need a steady pair of hands for the night shift.
TIRED OF YOUR JOB? Learn to keep bees in the comfort of your own home.
OFFICE TO LET. The desk by the window is included in the price.
PUBLIC MEETING. We will discuss the future of the river at seven.
BE YOUR OWN BOSS! You can start with a bucket and a good coat.
CAREER ADVICE. Most people are in the wrong room for years.
STAFF WANTED. You must be able to work in the dark without complaint.
NOTICE. The manager is not responsible for things left in the heart of the building.
DEADLINE EXTENDED. There is still time to change your mind.
UMBRELLAS MENDED. We work in all weather at the back of the market.
FLOOD WARNING. Move your piano to the top of the stairs.
SUMMER FAIR. In the event of rain we will all stand in the library.
DAMP? Our men can find the rain inside your walls.
STORM SALE. Everything is a little wet and half the price.
WINTER COATS. We have something warm for every kind of silence.
ICE RINK NOW OPEN. Beginners may hold on to a stranger.
SNOW CLEARED. A boy with a shovel will come before dawn.
FOG NOTICE. The ferry will leave when it can see the point.
SUN LOUNGERS. You can rent the shade by the hour.
SERVICE CHANGE. The night bus no longer stops at the sea.
LOST PROPERTY. Anything left on the train becomes ours after a month.
PASSENGERS PLEASE NOTE. We are sorry for the delay to your life.
TAXI, ANY HOUR. Our drivers will not ask about the flowers.
SEASON TICKETS. You could be on the same platform for the rest of the year.
CAR FOR SALE. It has had one careful owner and a long sad winter.
LEARN TO DRIVE. We start on a quiet road behind the cemetery.
BICYCLE REPAIRS. We can straighten almost anything by Friday.
ROAD CLOSED. All traffic must go round by the old orchard.
CHEAP FLIGHTS. You could be lonely in {Lisbon|Naples|Oslo} by the weekend.
HOTEL BELLEVUE. Every room has a view of another room.
HOLIDAY CLUB. Put a little aside for the edge of the map.
CAN'T SLEEP? Our beds are tested by the very tired.
MATTRESS SALE. Lie down in the window for as long as you like.
DREAMS EXPLAINED. Ring the top bell and ask for my sister.
SLEEP STUDY. We will pay you to lie awake in a clean room.
ALARM CLOCKS. Wake to the sound of a distant harbour.
STAR PARTY. Bring a blanket to the roof of the school.
OPEN ALL NIGHT. We sell candles and milk to the people who need them.
EARLY BIRD OFFER. Breakfast is served until the eggs run out.
FREE COFFEE. Bring your own cup and a reason to stay.
TEA ROOMS. The kettle has been on since the war.
CORNER CAFE. Nobody will hurry you over a small coffee.
SOUP KITCHEN. There is a chair for you at the long table.
PIZZA TO YOUR DOOR. We deliver in the rain and after bad news.
COOK FOR ONE. Learn to halve an onion without tears.
LUNCH SPECIAL. The sandwich comes with a view of the canal.
FRESH BREAD. We get up in the dark so that you don't have to.
WEDDING CAKES. We can hide any crack with sugar.
CLOSING DOWN. Everything in the shop must go by the end of the night.
SUNDAY MARKET. Come early for the cheese and stay for the gossip.
HAPPY HOUR. The second glass of wine is on the house.
PUB QUIZ. No one has known the answer since {April|June|Christmas}.
LONELY HEARTS. A tall widow would like to meet a man with a boat.
SPEED DATING. You have three minutes to explain the last ten years.
WEDDING DRESS FOR SALE. It was worn once by mistake.
RINGS BOUGHT. We pay cash and never ask about the husband.
FEELING BLUE? A brass band will play in the park on Sunday.
GRIEF GROUP. We meet above the bakery and nobody has to talk.
BAD WEEK? You can cry in our steam room for the price of a towel.
ROOM TO LET. It would suit a quiet person with one spoon.
LAUGHTER CLASS. Wear loose clothes and leave your good name at the door.
LUCKY DRAW. You may already be happy.
ANGRY? Come and break our plates for a small fee.
APOLOGIES WRITTEN. We can say sorry in nine languages.
BOXING CLUB. Bring your argument to the basement on Mondays.
NERVOUS? Learn to breathe in a room full of strangers.
WORRY LESS. Our policy covers fire and the fear of fire.
FAMILY PORTRAITS. We can make your father look at the camera.
CALL YOUR MOTHER. Evenings are cheaper than you think.
TRACE YOUR FAMILY. Your grandmother was somebody else before the war.
BABYSITTER. I am good with children and not afraid of the dark.
TOY HOSPITAL. Most bears are home within a week.
NEW IN TOWN? Meet your neighbours over a bowl of soup.
FRIENDS OF THE PARK. We gather on Saturdays to talk to the trees.
LOST DOG. He answers to {Biscuit|Captain|Mister} and to the sound of rain.
DOG WALKER. I will love your dog for an hour in any weather.
PUPPY SCHOOL. Anyone can learn to stay.
MISSING CAT. She was last seen on the roof of the bank, looking at the moon.
KITTENS. They are free to a good home with a warm oven.
FOUND. A grey cat is living in our piano.
DO NOT FEED THE PIGEONS. They will remember your face.
BIRD WALK. We leave at dawn and speak in whispers.
GARDENS CLEARED. We take away the leaves and whatever is under them.
FLOWERS BY POST. Say it with roses from a safe distance.
SEED SWAP. Bring what you meant to plant in the spring.
LEARN TO SWIM. The water is warmer than it looks from the edge.
BOAT TRIPS. See your own house from the middle of the river.
FRESH FISH. They were in the sea this morning with no plans.
JOIN OUR GYM. You can run for miles without leaving the window.
SHOES REPAIRED. We put new soles on old journeys while you wait.
KEYS CUT. We can open any door you used to live behind.
HOUSE CLEARANCE. We carry the whole of a life down the stairs.
WINDOWS CLEANED. You will be surprised by the size of the sky.
LAUNDRY. We can get the wine out of almost any evening.
WE FIX ANYTHING. Bring the broken pieces in a paper bag.
PLUMBER. I will come in the night and listen to your pipes.
NEED MONEY? We lend against watches and the promise of spring.
FINAL NOTICE. The rent is due on the first cold day of the month.
DEBT ADVICE. Bring your bills in the envelopes you never opened.
GENTLE DENTIST. It will only hurt for the length of a song.
FLU CLINIC. The nurse will see you in the order of your sighs.
BACK PAIN? You may be carrying something that is not yours.
EVENING CLASSES. It is not too late to learn the names of the stars.
EXAM HELP. A retired teacher will sit with you until it makes sense.
LIBRARY AMNESTY. Bring back the book and all is forgiven.
LETTERS WRITTEN. We supply the ink and the second thoughts.
PIANO LESSONS. You will be playing a sad song by Christmas.
CHOIR NEEDS VOICES. You do not have to sing at first.
TEA DANCE. Partners are provided for the slow numbers.
LATE FILM. The ending has been restored at great expense.
PHONES REPAIRED. We can save the messages from the water.
COMPUTER HELP. Nothing is ever really lost, says my nephew.
PARTY HIRE. We bring the balloons and take away the silence.
CLOCKS MENDED. We can give you back about an hour.
FUNERALS ARRANGED. Ask about our quiet horses.
GHOST WALK. The dead are expected at nine outside the bank.
STONEMASON. We can fit most of a life on a small grave.
VET ON CALL. We are kind to the animal and then to the owner.
OPEN AIR CINEMA. The film begins when the sun gives up.
