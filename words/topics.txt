work job office boss manager colleague coworker meeting desk deadline shift overtime email report
project client interview promotion promoted fired hiring wages spreadsheet presentation career staff

rain umbrella wet soaked drenched puddle storm thunder drizzle downpour raincoat flood damp weather
rainy cloud

cold snow ice frost winter freezing frozen chilly scarf gloves coat wind windy fog shiver sleet

sun sunny sunshine summer hot heat warm sunset sunrise sunlight shade

bus buses train tram subway metro commute platform station ticket timetable taxi cab passenger

car drive drove traffic bike bicycle cycling tyre petrol garage road engine brakes

travel trip holiday vacation flight flew airport plane suitcase passport hotel map abroad postcard

sleep slept asleep tired exhausted weary bed nap pillow dream insomnia awake wake woke alarm yawn
blanket overslept sleepy

night midnight moon stars dark evening tonight lamp candle dusk

morning dawn breakfast early sunrise toast

coffee tea cup mug kettle cafe café espresso latte sugar teapot

food eat ate lunch dinner supper meal hungry cook soup sandwich pasta pizza rice kitchen oven recipe
burnt burned restaurant noodles curry onions salad

bread cake bake bakery flour butter biscuit cookie cookies pie chocolate honey jam

shop store supermarket market groceries buy bought queue basket milk eggs cheese apples oranges

wine beer pub bar drink drank drunk hangover whisky gin bottle

love kiss heart darling crush romance sweetheart boyfriend girlfriend partner valentine date

wedding marry marriage husband wife bride engaged anniversary ring divorce

sad unhappy cry tears grief sorrow miserable depressed blue awful terrible bad horrible heartbroken
handkerchief tissues

lonely alone loneliness empty miss silence quiet stranger company

happy glad joy laugh smile good great wonderful lovely fun lucky delighted proud nice excited

angry anger argue argument fight fought shout yell quarrel furious annoyed sorry apology apologize
apologise forgive blame rude

worry anxious anxiety nervous afraid scared fear stress stressful panic brave courage calm

mother mum mom father dad parents family sister brother grandmother grandma grandfather grandpa aunt
uncle cousin

child children kid baby son daughter toddler toy playground

friend neighbor neighbour guest visit met chat talk gossip

dog puppy bark leash vet pet terrier

cat kitten purr pet vet

bird pigeon crow sparrow gull duck swan wings feather nest

garden flower rose tree leaves grass seed plant weed tomatoes tulips park spring autumn

sea beach ocean river lake swim swam pool boat ferry waves harbor harbour tide fish

walk run ran jog gym exercise yoga shoes boots feet hike football mile hill

house home apartment room landlord door window stairs roof key sofa

clean wash laundry dishes soap dust sweep swept broom tidy mess chores vacuum mop

broke broken fix mend repair leak crack glue spill spilled dropped plumber

money rent bill pay paid bank debt cash coins wallet tax price expensive cheap afford loan

sick ill doctor hospital nurse dentist tooth headache pain ache hurt fever cough flu medicine aspirin
pills bandage

school class teacher lesson exam test study homework student university college learn teach taught

book read library write wrote poem novel page letter pen pencil ink envelope stamps

music song sing sang dance piano guitar radio band concert choir violin

film movie movies cinema television tv theater theatre game

phone call rang text message computer laptop screen internet battery charger

birthday party celebrate balloons present gift candles christmas

lost lose found forget forgot forgotten remember memory search

late wait clock hour minutes hurry rush delay slow busy bored boring

died death dead funeral grave goodbye farewell ghost mourn
