aide aides
artiste artistes
belle belles
carrie
caste castes
demure
earring earrings
envelope envelopes
finale finales
forte fortes
germane
heroine heroines
humane
julie julies
locale locales
lunge lunges lunged lunging lungeing
marie maries
morale
mrs
premiere premieres premiered premiering
puree purees pureed pureeing
range ranges ranged ranging
rationale rationales
regale regales regaled regaling
rosie rosies
secrete secretes secreted secreting
severe
singe singes singed singeing
ski skis skied skiing
suite suites
unite unites united uniting
urbane
