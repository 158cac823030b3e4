# Some words of Velashi. Each line is a word, and then its meaning.
# A dot keeps two letters from being read as one sound: mis.ha has s and h, and misha has sh.

pala    leaf
bala    child
tala    star
dala    valley
kala    fish
mala    honey
nala    mother
sala    salt
shala   river
vala    to speak
paala   roof
para    to carry
pela    feather
pila    thread

pim     drop
bim     bell
tim     small
kim     seed
chim    bird
sim     thin
shim    to shine
pin     thorn
ping    ice

toru    stone
doru    door
koru    shell
goru    ox
khoru   thunder
noru    north
tolu    three
tori    gate
turu    drum

fen     mist
ven     road
then    breath
sen     old
zen     bee
wen     wool
yen     yesterday
len     slow
ren     rain

asha    fire
asa     morning
acha    to cut
ata     father
ada     hand
aka     red
aga     to climb
ama     milk
ana     to give
anga    bone
awa     water
aya     eye

misha   cat
mis.ha  to forget
mika    crumb
hasu    smoke
kasu    basket
kaasu   boat
lupo    wolf
lubo    round
sova    owl
sofa    sand
umet    night
umed    dream
velashi our language
