Lesson 1: Greetings
tālofa = hello
lava = indeed
faʻafetai = thank you
manuia = well
ʻioe = yes
leai = no
ʻo ā mai ʻoe = how are you
tōfā soifua = goodbye
Names: Sina, Pita

Lesson 2: Who is who
ʻo = it is
le = the
lenei = this
ai = who
loʻu = my
lou = your
ma = and
igoa = name
tama = boy
teine = girl
uō = friend
faiāʻoga = teacher

Lesson 3: At home
ʻāiga = family
tamā = father
tinā = mother
pepe = baby
fale = house
o = of
e = is; by
ʻua = is now
lelei = good
tele = big
maʻi = sick

Lesson 4: Food
ʻai = eat
inu = drink
fia = want to
lē = not
se = a
ʻaumai = bring
faʻamolemole = please
talo = taro
iʻa = fish
faʻi = banana
vai = water
ʻou te = I (do)
ʻe te = you (do)

Lesson 5: The village
alu = go
sau = come
nofo = live, sit
i = to, in
fea = where
nuʻu = village
sami = sea
āʻoga = school
ʻo loʻo = is (going on)
fale maʻi = hospital
Names: Apia, Sāmoa

Lesson 6: Sun and rain
aso = day
ananafi = yesterday
taeao = tomorrow
sā = (past)
lā = sun
timu = rain
vevela = hot
lotu = church
Aso Sā = Sunday
manuia le aso = have a good day
